// The words under the picture. They're told by Eilidh, who is seven and drew it.
import ../rules/game { Game, Shell }
import ../rules/ring { Player }
import ./advice { closing_advice, fresh_advice, reminder, working }
import ./gossip { gossip_about }
import ./islanders { islander, islander_at, name_of, played_by }
import ./spring_tide { tide }
import ./tale
import ./visitors { visitor_behind }

pub data Caption { heading: Text, words: Text }

pub const on_the_cover = Caption {
  heading: "A ghost story for two at one keyboard",
  words: tale.prologue,
}

pub const on_sunday = Caption { heading: "Sunday: Dad", words: tale.epilogue }

pub fn while_paused(game: Game) -> Caption {
  Caption {
    heading: "A sip of tea",
    words: "The song will go on from just where it stopped. Hold on to your count."
      + coming_verse(game),
  }
}

pub const while_washing = Caption {
  heading: "You both whispered the same name",
  words: "So I wet my brush…",
}

pub fn caption_for(game: Game, counts_aloud: Bool) -> Caption {
  night = game.night()
  is_tide = game.kind() == :tide
  chapter = tale.chapter(night)
  match game.stage {
    :waiting if is_tide => Caption {
      heading: "{night.title}’s tide: {tide(night).title}",
      words: tide(night).opening,
    }
    :waiting => Caption { heading: "{night.title}: {chapter.title}", words: chapter.opening }
    :playing => while_playing(game, counts_aloud)
    :mistaken => after_mistake(game, counts_aloud)
    :met | :met_all => after_naming(game, counts_aloud)
    :won => Caption {
      heading: "The cloth is done",
      words: if is_tide { tide(night).parting } else { chapter.parting },
    }
    :lost => if is_tide { after_lost_tide(game) } else { after_loss(game) }
  }
}

pub fn shell_words(game: Game, shell: Shell) -> Text {
  thumps = "{game.rhythm.thumps_in_time.total()} of {game.thumps_due()} thumps in time"
  match shell {
    :named => "Visitor named"
    :first_wash => if game.has_earned(shell) { "Right first time" } else { "One wash wasted" }
    :kept_time => if game.has_earned(shell) { thumps } else { "{thumps} (aim for two in three)" }
  }
}

pub fn pearl_words(game: Game, pearl: Shell) -> Text {
  counts = Player.all.map(
    player => "{played_by(player).called} {game.rhythm.thumps_in_time.of(player)} of {game.rhythm.thumps_due(player)}"
  )
  thumps = "In time: {counts.join(", ")}"
  match pearl {
    :named => "All three named"
    :first_wash => if game.has_earned(pearl) { "No wash wasted" } else { "One wash wasted" }
    :kept_time => if game.has_earned(pearl) {
      thumps
    } else {
      "{thumps} (aim for two in three each)"
    }
  }
}

table in_words(count: Int) -> Str {
  1    => "one"
  2    => "two"
  else => "three"
}

// On a tide, a heading keeps count of the strangers.
fn with_count(game: Game, heading: Str) -> Text {
  if game.kind() != :tide { return heading }
  "{heading} ({in_words(game.circle().hidden_count())} still hidden)"
}

fn after_naming(game: Game, counts_aloud: Bool) -> Caption {
  circle = game.circle()
  others = circle.named.size - 1
  sitter = circle.named[others]
  visitor = visitor_behind(game, sitter) else panic("they've just been named")
  heading = "That isn’t {name_of(game, sitter)}. It’s {visitor.called}!"
  if game.kind() != :tide {
    return Caption { heading, words: tale.chapter(game.night()).request }
  }

  drying = if circle.dried_by() == sitter {
    " The print on the cloth was theirs, and dries at once."
  } else {
    ""
  }

  count = match circle.hidden_count() {
    0 => " That’s all three."
    1 => " One is still hidden."
    else => " Two are still hidden."
  }

  Caption {
    heading,
    words: tide(game.night()).greetings[others]
      + drying
      + count
      + coming_verse(game)
      + (closing_advice(game, counts_aloud) else ""),
  }
}

fn after_mistake(game: Game, counts_aloud: Bool) -> Caption {
  neighbour = islander(game.night(), game.cleared.last() else panic("someone was named"))
  Caption {
    heading: with_count(game, "It’s only {neighbour.called}"),
    words: "{gossip_about(neighbour)} I have water for one more wash."
      + coming_verse(game)
      + (closing_advice(game, counts_aloud) else ""),
  }
}

fn after_loss(game: Game) -> Caption {
  lesson = working(game, "The last print")
    else "No print came up, so we could only guess. A thump has to land just as the ring closes."
  Caption {
    heading: "It was wearing {name_of(game, game.known_strangers()[0])}’s face",
    words: "My jar is empty, and it slips away to the shore unnamed. {lesson} Never mind. It’ll be back.",
  }
}

fn after_lost_tide(game: Game) -> Caption {
  names = game.known_strangers().map(sitter => name_of(game, sitter))
  lesson = working(game, "The last print that counted")
    else "We had no print to go by, so we could only guess."
  Caption {
    heading: "The tide goes out with {in_words(game.circle().hidden_count())} unnamed",
    words: "My jar is empty. They were wearing the faces of {names[0]}, {names[1]} and {names[2]}. {lesson} Never mind. It always comes in again.",
  }
}

fn while_playing(game: Game, counts_aloud: Bool) -> Caption {
  waulking = game.rhythm.waulking
  match waulking.part {
    :count_in => Caption {
      heading: with_count(game, "Find the beat"),
      words: "Thump just as the ring closes on your hands. Then the cloth is passed on one seat.",
    }
    :verses => Caption {
      heading: with_count(game, "Verse {waulking.verse_number} of {waulking.song.verses.size}"),
      words: verse_words(game, counts_aloud) + coming_verse(game) + news(game),
    }
    :chorus | :done => Caption {
      heading: "All together now",
      words: "There’s nothing left to count. Keep up, and finish the cloth!",
    }
    :hush => Caption {
      heading: with_count(game, "The song has ended"),
      words: "Nobody gets up. There will be no more prints, so talk it over, and both whisper the same seat."
        + (closing_advice(game, counts_aloud) else reminder(game, counts_aloud)),
    }
  }
}

fn verse_words(game: Game, counts_aloud: Bool) -> Text {
  if game.circle().dried_by() is not none {
    return "This verse’s print has dried, now that its maker is named. Keep thumping."
      + reminder(game, counts_aloud)
  }

  if game.rhythm.waulking.is_guttering() { return "The lamp gutters! Count the passes from now." }
  if fresh_advice(game, counts_aloud) is some(words) { return words }
  "A cold print is going round unseen. Keep thumping, and count the passes."
    + reminder(game, counts_aloud)
}

// Once all three are named, it's the chorus that's coming.
fn coming_verse(game: Game) -> Str {
  if game.rhythm.waulking.is_cut() and not game.has_named_all() {
    " A new verse is coming."
  } else {
    ""
  }
}

// What has happened on this beat that changes the count.
fn news(game: Game) -> Text {
  waulking = game.rhythm.waulking
  turn = if waulking.is_turning() { " Turn!" } else { "" }
  swap = waulking.swap() else return turn
  "{turn} {islander_at(game, swap.first).called} and {islander_at(game, swap.second).called} change seats."
}
