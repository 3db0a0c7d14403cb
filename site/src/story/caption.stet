// The words under the picture. They're told by Eilidh, who is seven and drew it.
import ../rules/circle { Sighting }
import ../rules/game { Game }
import ../rules/ring { Player, Way }
import ./islanders { islander, islander_at, played_by }

pub data Caption { heading: Text, words: Text }

pub fn caption_for(game: Game, counts_aloud: Bool) -> Caption {
  match game.stage {
    :waiting => Caption { heading: game.night().title, words: "The tweed is wet and ready." }
    else => while_playing(game, counts_aloud)
  }
}

fn while_playing(game: Game, counts_aloud: Bool) -> Caption {
  waulking = game.rhythm.waulking
  match waulking.part {
    :count_in => Caption {
      heading: "Find the beat",
      words: "Thump just as the ring closes on your hands. Then the cloth is passed on one seat.",
    }
    :verses => Caption {
      heading: "Verse {waulking.verse_number} of {waulking.song.verses.size}",
      words: verse_words(game, counts_aloud) + news(game),
    }
    else => Caption {
      heading: "The song has ended",
      words: "Nobody gets up. There will be no more prints, so talk it over, and both whisper the same seat.",
    }
  }
}

fn verse_words(game: Game, counts_aloud: Bool) -> Text {
  if game.rhythm.waulking.is_guttering() { return "The lamp gutters! Count the passes from now." }
  sighting = game.rhythm.fresh_sighting()
    else return "A cold print is going round unseen. Keep thumping, and count the passes."

  name = finder(game, sighting)
  count = if counts_aloud { " after {describe_passes(sighting.passes)}" } else { "" }
  "A print came up under {name}’s hands{count}! "
    + "Go back the way it came from {name}, a seat for each pass, and both whisper who left it."
}

// What has happened on this beat that changes the count.
fn news(game: Game) -> Text {
  waulking = game.rhythm.waulking
  turn = if waulking.is_turning() { " Turn!" } else { "" }
  swap = waulking.verse.swaps.first_where(swap => swap.beat == waulking.beat) else return turn
  "{turn} {islander_at(game, swap.first).called} and {islander_at(game, swap.second).called} change seats."
}

fn finder(game: Game, sighting: Sighting) -> Text { islander(game.night(), sighting.seat).called }

// As in "2 passes sunwise and 3 widdershins".
fn describe_passes(passes: [Way]) -> Text {
  first_way = passes.first() else return "no passes"
  count = passes.count(way => way == first_way)
  words = "{count.with_noun("pass", "passes")} {first_way.name}"
  if count == passes.size {
    words
  } else {
    "{words} and {passes.size - count} {first_way.opposite().name}"
  }
}

expect describe_passes([:sunwise]) == "1 pass sunwise"

expect describe_passes([:widdershins, :sunwise, :widdershins])
  == "2 passes widdershins and 1 sunwise"

// The picture, for someone who can't see it.
pub fn describe_table(game: Game) -> Text {
  names = List.filled_by(game.night().seats, seat => islander_at(game, seat).called)
  "A child’s crayon drawing of the table. Sunwise from the left: {names.join(", ")}"
}

// The heading over a player's keys.
pub fn finger_words(game: Game, player: Player) -> Text {
  name = played_by(player).called
  finger = game.whispers.finger(player)
  if not game.can_whisper() or finger.seat == player.seat(game.night().seats) { return name }
  suspect = islander_at(game, finger.seat).called
  if game.cleared.has(game.circle().sitters[finger.seat]) { return "{name}: it isn’t {suspect}" }
  if finger.has_whispered { "{name} whispers “{suspect}”" } else { "{name} points at {suspect}" }
}
