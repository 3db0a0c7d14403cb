// The words under the picture. They're told by Eilidh, who is seven and drew it.
import ../rules/game { Game, Shell }
import ./advice { closing_advice, fresh_advice, reminder, working }
import ./gossip { gossip_about }
import ./islanders { islander, islander_at, name_of }
import ./tale
import ./telling { Chapter, telling_of }
import ./visitors { visitor_behind }

pub data Caption { heading: Text, words: Text }

pub const on_the_cover = Caption {
  heading: "A ghost story for two at one keyboard",
  words: tale.prologue,
}

pub const on_sunday = Caption { heading: "Sunday: Dad", words: tale.epilogue }

pub fn while_paused(game: Game) -> Caption {
  Caption {
    heading: "A sip of tea",
    words: "The song will go on from just where it stopped. Hold on to your count."
      + coming_verse(game),
  }
}

pub const while_washing = Caption {
  heading: "You both whispered the same name",
  words: "So I wet my brush…",
}

pub fn caption_for(game: Game, counts_aloud: Bool) -> Caption {
  match game.stage {
    :waiting => before_the_song(game)
    :playing => while_playing(game, counts_aloud)
    :mistaken => after_mistake(game, counts_aloud)
    :met | :met_all => after_naming(game, counts_aloud)
    :won => Caption { heading: "The cloth is done", words: chapter_of(game).parting }
    :lost => after_loss(game)
  }
}

// A line in the list of what a win has earned, or missed.
pub fn prize_words(game: Game, prize: Shell) -> Text {
  prizes = telling_of(game.kind()).prizes
  is_earned = game.has_earned(prize)
  match prize {
    :named => prizes.all_named
    :first_wash => if is_earned { prizes.none_wasted } else { "One wash wasted" }
    :kept_time => if is_earned { prizes.score(game) } else { "{prizes.score(game)} ({prizes.aim})" }
  }
}

fn chapter_of(game: Game) -> Chapter { telling_of(game.kind()).chapter(game.night()) }

fn with_count(game: Game, heading: Str) -> Text {
  heading + telling_of(game.kind()).heading_count(game.circle())
}

fn before_the_song(game: Game) -> Caption {
  chapter = chapter_of(game)
  Caption {
    heading: "{telling_of(game.kind()).occasion(game.night())}: {chapter.title}",
    words: chapter.opening,
  }
}

fn after_naming(game: Game, counts_aloud: Bool) -> Caption {
  circle = game.circle()
  latest = circle.named.size - 1
  visitor = visitor_behind(game, circle.named[latest]) else panic("they've just been named")
  Caption {
    heading: "That isn’t {name_of(game, circle.named[latest])}. It’s {visitor.called}!",
    words: chapter_of(game).greetings[latest]
      + telling_of(game.kind()).naming_count(circle)
      + coming_verse(game)
      + (closing_advice(game, counts_aloud) else ""),
  }
}

fn after_mistake(game: Game, counts_aloud: Bool) -> Caption {
  neighbour = islander(game.night(), game.cleared.last() else panic("someone was named"))
  Caption {
    heading: with_count(game, "It’s only {neighbour.called}"),
    words: "{gossip_about(neighbour)} I have water for one more wash."
      + coming_verse(game)
      + (closing_advice(game, counts_aloud) else ""),
  }
}

fn after_loss(game: Game) -> Caption {
  loss = telling_of(game.kind()).loss(game)
  lesson = working(game, loss.print) else loss.no_print
  Caption { heading: loss.heading, words: "{loss.escape} {lesson} Never mind. {loss.comfort}" }
}

fn while_playing(game: Game, counts_aloud: Bool) -> Caption {
  waulking = game.rhythm.waulking
  match waulking.part {
    :count_in => Caption {
      heading: with_count(game, "Find the beat"),
      words: "Thump just as the ring closes on your hands. Then the cloth is passed on one seat.",
    }
    :verses => Caption {
      heading: with_count(game, "Verse {waulking.verse_number} of {waulking.song.verses.size}"),
      words: verse_words(game, counts_aloud) + coming_verse(game) + news(game),
    }
    :chorus | :done => Caption {
      heading: "All together now",
      words: "There’s nothing left to count. Keep up, and finish the cloth!",
    }
    :hush => Caption {
      heading: with_count(game, "The song has ended"),
      words: "Nobody gets up. There will be no more prints, so talk it over, and both whisper the same seat."
        + (closing_advice(game, counts_aloud) else reminder(game, counts_aloud)),
    }
  }
}

fn verse_words(game: Game, counts_aloud: Bool) -> Text {
  if game.circle().dried_by() is not none {
    return "This verse’s print has dried, now that its maker is named. Keep thumping."
      + reminder(game, counts_aloud)
  }

  if game.rhythm.waulking.is_guttering() { return "The lamp gutters! Count the passes from now." }
  if fresh_advice(game, counts_aloud) is some(words) { return words }
  "A cold print is going round unseen. Keep thumping, and count the passes."
    + reminder(game, counts_aloud)
}

// Once all three are named, it's the chorus that's coming.
fn coming_verse(game: Game) -> Str {
  if game.rhythm.waulking.is_cut() and not game.has_named_all() {
    " A new verse is coming."
  } else {
    ""
  }
}

// What has happened on this beat that changes the count.
fn news(game: Game) -> Text {
  waulking = game.rhythm.waulking
  turn = if waulking.is_turning() { " Turn!" } else { "" }
  swap = waulking.swap() else return turn
  "{turn} {islander_at(game, swap.first).called} and {islander_at(game, swap.second).called} change seats."
}
