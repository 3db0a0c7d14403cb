// The words under the picture. They're told by Eilidh, who is seven and drew it.
import ../rules/circle { Sighting }
import ../rules/game { Game }
import ./islanders { islander }

pub data Caption { heading: Text, words: Text }

pub fn caption_for(game: Game) -> Caption {
  match game.stage {
    :waiting => Caption { heading: game.night().title, words: "The tweed is wet and ready." }
    else => while_playing(game)
  }
}

fn while_playing(game: Game) -> Caption {
  waulking = game.rhythm.waulking
  match waulking.part {
    :count_in => Caption {
      heading: "Find the beat",
      words: "Thump just as the ring closes on your hands. Then the cloth is passed on one seat.",
    }
    :verses => Caption {
      heading: "Verse {waulking.verse_number} of {waulking.song.verses.size}",
      words: verse_words(game),
    }
    else => Caption { heading: "The song has ended", words: "" }
  }
}

fn verse_words(game: Game) -> Text {
  if game.rhythm.waulking.is_guttering() { return "The lamp gutters! Count the passes from now." }
  sighting = game.rhythm.fresh_sighting()
    else return "A cold print is going round unseen. Keep thumping, and count the passes."

  "A print came up under {finder(game, sighting)}’s hands! Count back a seat for each pass."
}

fn finder(game: Game, sighting: Sighting) -> Text { islander(game.night(), sighting.seat).called }
