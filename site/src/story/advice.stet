// What Eilidh says about the prints that have come up, and how to count back from them.
import ../rules/circle { Sighting }
import ../rules/game { Game }
import ../rules/ring { Way }
import ./islanders { name_of }
import ./telling { telling_of }

// This is said for as long as the verse's own print is on show.
pub fn fresh_advice(game: Game, counts_aloud: Bool) -> Text? {
  sighting = try game.rhythm.fresh_sighting()
  "A print came up under {finder(game, sighting)}’s hands{count_words(sighting, counts_aloud)}! "
    + "{directions(game, sighting, counts_aloud)}, and both whisper who left it."
}

// Once the song has ended, a print from its last verse is still there to go by.
pub fn closing_advice(game: Game, counts_aloud: Bool) -> Text? {
  if game.part() != :hush { return none }
  sighting = try game.rhythm.fresh_sighting()
  " The last print reached {finder(game, sighting)}{count_words(sighting, counts_aloud)}. "
    + "{directions(game, sighting, counts_aloud)}."
}

// The count of an earlier verse's print.
pub fn reminder(game: Game, counts_aloud: Bool) -> Text {
  sighting = game.rhythm.sightings.last() else return ""

  // Once anyone has changed seats, an old count on its own could lead to the wrong neighbour.
  if not counts_aloud or sighting.sitters_at_gutter != game.circle().sitters { return "" }
  print = telling_of(game.kind()).old_print
  " {print} reached {finder(game, sighting)} after {describe_passes(sighting.passes)}."
}

// The players can see from this where their count went astray.
pub fn working(game: Game, print: Str) -> Text? {
  sighting = try game.rhythm.sightings.last()
  "{print} reached {finder(game, sighting)} after {describe_passes(sighting.passes)}, "
    + "from where {name_of(game, try game.known_maker())} sat when the lamp guttered."
}

fn count_words(sighting: Sighting, counts_aloud: Bool) -> Text {
  if counts_aloud { " after {describe_passes(sighting.passes)}" } else { "" }
}

// How to get from a print to whoever left it.
fn directions(game: Game, sighting: Sighting, counts_aloud: Bool) -> Text {
  name = finder(game, sighting)
  (seats, way) = sighting.way_back()
  route = if not sighting.has_gone_both_ways() {
    "Go back the way it came from {name}, a seat for each pass"
  } else if counts_aloud {
    "Opposite passes cancel, so go {seats.with_noun("seat", "seats")} {way.name} from {name}"
  } else {
    "Opposite passes cancel, so go back from {name} by those that are left"
  }

  if sighting.sitters_at_gutter == game.circle().sitters { return route }
  "{route}, then follow whoever sat there at the gutter"
}

fn finder(game: Game, sighting: Sighting) -> Text { name_of(game, sighting.seat) }

// As in "2 passes sunwise and 3 widdershins".
fn describe_passes(passes: [Way]) -> Text {
  first_way = passes.first() else return "no passes"
  count = passes.count(way => way == first_way)
  words = "{count.with_noun("pass", "passes")} {first_way.name}"
  if count == passes.size {
    words
  } else {
    "{words} and {passes.size - count} {first_way.opposite().name}"
  }
}

expect describe_passes([:sunwise]) == "1 pass sunwise"

expect describe_passes([:widdershins, :sunwise, :widdershins])
  == "2 passes widdershins and 1 sunwise"
