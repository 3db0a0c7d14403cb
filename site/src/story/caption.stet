// The words under the picture. They're told by Eilidh, who is seven and drew it.
import ../rules/circle { Sighting }
import ../rules/game { Game, Shell }
import ../rules/ring { Player, Way }
import ./gossip { gossip_about }
import ./islanders { islander, islander_at, played_by }
import ./spring_tide { tide }
import ./tale
import ./visitors { visitor_behind }

pub data Caption { heading: Text, words: Text }

pub const on_the_cover = Caption {
  heading: "A ghost story for two at one keyboard",
  words: tale.prologue,
}

pub const on_sunday = Caption { heading: "Sunday: Dad", words: tale.epilogue }

pub fn while_paused(game: Game) -> Caption {
  Caption {
    heading: "A sip of tea",
    words: "The song will go on from just where it stopped. Hold on to your count."
      + coming_verse(game),
  }
}

pub const while_washing = Caption {
  heading: "You both whispered the same name",
  words: "So I wet my brush…",
}

pub fn caption_for(game: Game, counts_aloud: Bool) -> Caption {
  night = game.night()
  is_tide = game.kind() == :tide
  chapter = tale.chapter(night)
  match game.stage {
    :waiting if is_tide => Caption {
      heading: "{night.title}’s tide: {tide(night).title}",
      words: tide(night).opening,
    }
    :waiting => Caption { heading: "{night.title}: {chapter.title}", words: chapter.opening }
    :playing => while_playing(game, counts_aloud)
    :mistaken => after_mistake(game, counts_aloud)
    :met | :met_all => after_naming(game, counts_aloud)
    :won => Caption {
      heading: "The cloth is done",
      words: if is_tide { tide(night).parting } else { chapter.parting },
    }
    :lost => if is_tide { after_lost_tide(game) } else { after_loss(game) }
  }
}

pub fn shell_words(game: Game, shell: Shell) -> Text {
  thumps = "{game.rhythm.thumps_in_time.total()} of {game.thumps_due()} thumps in time"
  match shell {
    :named => "Visitor named"
    :first_wash => if game.has_earned(shell) { "Right first time" } else { "One wash wasted" }
    :kept_time => if game.has_earned(shell) { thumps } else { "{thumps} (aim for two in three)" }
  }
}

pub fn pearl_words(game: Game, pearl: Shell) -> Text {
  counts = Player.all.map(
    player => "{played_by(player).called} {game.rhythm.thumps_in_time.of(player)} of {game.rhythm.thumps_due(player)}"
  )
  thumps = "In time: {counts.join(", ")}"
  match pearl {
    :named => "All three named"
    :first_wash => if game.has_earned(pearl) { "No wash wasted" } else { "One wash wasted" }
    :kept_time => if game.has_earned(pearl) {
      thumps
    } else {
      "{thumps} (aim for two in three each)"
    }
  }
}

table in_words(count: Int) -> Str {
  1    => "one"
  2    => "two"
  else => "three"
}

// On a tide, a heading keeps count of the strangers.
fn with_count(game: Game, heading: Str) -> Text {
  if game.kind() != :tide { return heading }
  "{heading} ({in_words(game.circle().hidden_count())} still hidden)"
}

fn name_of(game: Game, sitter: Int) -> Text { islander(game.night(), sitter).called }

fn after_naming(game: Game, counts_aloud: Bool) -> Caption {
  circle = game.circle()
  others = circle.named.size - 1
  sitter = circle.named[others]
  visitor = visitor_behind(game, sitter) else panic("they've just been named")
  heading = "That isn’t {name_of(game, sitter)}. It’s {visitor.called}!"
  if game.kind() != :tide {
    return Caption { heading, words: tale.chapter(game.night()).request }
  }

  drying = if circle.dried_by() == sitter {
    " The print on the cloth was theirs, and dries at once."
  } else {
    ""
  }

  count = match circle.hidden_count() {
    0 => " That’s all three."
    1 => " One is still hidden."
    else => " Two are still hidden."
  }

  Caption {
    heading,
    words: tide(game.night()).greetings[others]
      + drying
      + count
      + coming_verse(game)
      + (closing_advice(game, counts_aloud) else ""),
  }
}

fn after_mistake(game: Game, counts_aloud: Bool) -> Caption {
  neighbour = islander(game.night(), game.cleared.last() else panic("someone was named"))
  Caption {
    heading: with_count(game, "It’s only {neighbour.called}"),
    words: "{gossip_about(neighbour)} I have water for one more wash."
      + coming_verse(game)
      + (closing_advice(game, counts_aloud) else ""),
  }
}

// The players can see from this where their count went astray.
fn working(game: Game, print: Str) -> Text? {
  sighting = try game.rhythm.sightings.last()
  "{print} reached {finder(game, sighting)} after {describe_passes(sighting.passes)}, "
    + "from where {name_of(game, try game.known_maker())} sat when the lamp guttered."
}

fn after_loss(game: Game) -> Caption {
  lesson = working(game, "The last print")
    else "No print came up, so we could only guess. A thump has to land just as the ring closes."
  Caption {
    heading: "It was wearing {name_of(game, game.known_strangers()[0])}’s face",
    words: "My jar is empty, and it slips away to the shore unnamed. {lesson} Never mind. It’ll be back.",
  }
}

fn after_lost_tide(game: Game) -> Caption {
  names = game.known_strangers().map(sitter => name_of(game, sitter))
  lesson = working(game, "The last print that counted")
    else "We had no print to go by, so we could only guess."
  Caption {
    heading: "The tide goes out with {in_words(game.circle().hidden_count())} unnamed",
    words: "My jar is empty. They were wearing the faces of {names[0]}, {names[1]} and {names[2]}. {lesson} Never mind. It always comes in again.",
  }
}

fn while_playing(game: Game, counts_aloud: Bool) -> Caption {
  waulking = game.rhythm.waulking
  match waulking.part {
    :count_in => Caption {
      heading: with_count(game, "Find the beat"),
      words: "Thump just as the ring closes on your hands. Then the cloth is passed on one seat.",
    }
    :verses => Caption {
      heading: with_count(game, "Verse {waulking.verse_number} of {waulking.song.verses.size}"),
      words: verse_words(game, counts_aloud) + coming_verse(game) + news(game),
    }
    :chorus | :done => Caption {
      heading: "All together now",
      words: "There’s nothing left to count. Keep up, and finish the cloth!",
    }
    :hush => Caption {
      heading: with_count(game, "The song has ended"),
      words: "Nobody gets up. There will be no more prints, so talk it over, and both whisper the same seat."
        + (closing_advice(game, counts_aloud) else reminder(game, counts_aloud)),
    }
  }
}

fn verse_words(game: Game, counts_aloud: Bool) -> Text {
  if game.circle().dried_by() is not none {
    return "This verse’s print has dried, now that its maker is named. Keep thumping."
      + reminder(game, counts_aloud)
  }

  if game.rhythm.waulking.is_guttering() { return "The lamp gutters! Count the passes from now." }
  sighting = game.rhythm.fresh_sighting()
    else return "A cold print is going round unseen. Keep thumping, and count the passes."
      + reminder(game, counts_aloud)

  "A print came up under {finder(game, sighting)}’s hands{count_words(sighting, counts_aloud)}! "
    + "{advice(game, sighting, counts_aloud)}, and both whisper who left it."
}

// Once all three are named, it's the chorus that's coming.
fn coming_verse(game: Game) -> Str {
  if game.rhythm.waulking.is_cut() and not game.has_named_all() {
    " A new verse is coming."
  } else {
    ""
  }
}

// Once the song has ended, a print from its last verse is still there to go by.
fn closing_advice(game: Game, counts_aloud: Bool) -> Text? {
  if game.part() != :hush { return none }
  sighting = try game.rhythm.fresh_sighting()
  " The last print reached {finder(game, sighting)}{count_words(sighting, counts_aloud)}. "
    + "{advice(game, sighting, counts_aloud)}."
}

fn count_words(sighting: Sighting, counts_aloud: Bool) -> Text {
  if counts_aloud { " after {describe_passes(sighting.passes)}" } else { "" }
}

// How to get from a print to whoever left it.
fn advice(game: Game, sighting: Sighting, counts_aloud: Bool) -> Text {
  name = finder(game, sighting)
  (seats, way) = sighting.way_back()
  route = if not sighting.has_gone_both_ways() {
    "Go back the way it came from {name}, a seat for each pass"
  } else if counts_aloud {
    "Opposite passes cancel, so go {seats.with_noun("seat", "seats")} {way.name} from {name}"
  } else {
    "Opposite passes cancel, so go back from {name} by those that are left"
  }

  if sighting.sitters_at_gutter == game.circle().sitters { return route }
  "{route}, then follow whoever sat there at the gutter"
}

fn reminder(game: Game, counts_aloud: Bool) -> Text {
  sighting = game.rhythm.sightings.last() else return ""

  // Once anyone has changed seats, an old count on its own could lead to the wrong neighbour.
  if not counts_aloud or sighting.sitters_at_gutter != game.circle().sitters { return "" }

  // On a tide, a later print may have come up and stopped counting.
  print = if game.kind() == :tide { "An earlier print" } else { "The last one" }
  " {print} reached {finder(game, sighting)} after {describe_passes(sighting.passes)}."
}

// What has happened on this beat that changes the count.
fn news(game: Game) -> Text {
  waulking = game.rhythm.waulking
  turn = if waulking.is_turning() { " Turn!" } else { "" }
  swap = waulking.swap() else return turn
  "{turn} {islander_at(game, swap.first).called} and {islander_at(game, swap.second).called} change seats."
}

fn finder(game: Game, sighting: Sighting) -> Text { islander(game.night(), sighting.seat).called }

// As in "2 passes sunwise and 3 widdershins".
fn describe_passes(passes: [Way]) -> Text {
  first_way = passes.first() else return "no passes"
  count = passes.count(way => way == first_way)
  words = "{count.with_noun("pass", "passes")} {first_way.name}"
  if count == passes.size {
    words
  } else {
    "{words} and {passes.size - count} {first_way.opposite().name}"
  }
}

expect describe_passes([:sunwise]) == "1 pass sunwise"

expect describe_passes([:widdershins, :sunwise, :widdershins])
  == "2 passes widdershins and 1 sunwise"

// The picture, for someone who can't see it.
pub fn describe_table(game: Game) -> Text {
  names = game.circle().sitters.map(sitter => {
    if game.kind() == :tide and visitor_behind(game, sitter) is some(visitor) {
      "{name_of(game, sitter)} ({visitor.called})"
    } else {
      name_of(game, sitter)
    }
  })

  "A child’s crayon drawing of the table. Sunwise from the left: {names.join(", ")}"
}

// The heading over a player's keys.
pub fn finger_words(game: Game, player: Player) -> Text {
  name = played_by(player).called
  finger = game.whispers.finger(player)
  if not game.can_whisper() or finger.seat == player.seat(game.night().seats) { return name }
  if game.is_changing(finger.seat) { return "{name}: wait till they sit" }
  suspect = islander_at(game, finger.seat).called
  if game.cleared.has(game.circle().sitters[finger.seat]) { return "{name}: it isn’t {suspect}" }
  if game.circle().named.has(game.circle().sitters[finger.seat]) { return "{name}: already named" }
  if finger.has_whispered { "{name} whispers “{suspect}”" } else { "{name} points at {suspect}" }
}
