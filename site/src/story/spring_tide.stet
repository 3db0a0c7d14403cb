// The spring tide's story, in which the visitors come back for the singing.
import ../rules/circle { Circle }
import ../rules/game { Game }
import ../rules/night { Night }
import ../rules/ring { Player }
import ./islanders { name_of, played_by }
import ./telling { Chapter, Loss, Prizes, Telling }

pub const tide = Telling {
  after_day: "’s tide",
  noun: "tide",
  chapter,
  // It may not be the last, since a later one may have come up and stopped counting.
  old_print: "An earlier print",
  loss,
  prizes: Prizes {
    called: "Pearls",
    all_named: "All three named",
    none_wasted: "No wash wasted",
    score,
    aim: "aim for two in three each",
  },
  heading_count,
  naming_count,
  describes_visitors: true,
}

table in_words(count: Int) -> Str {
  1    => "one"
  2    => "two"
  else => "three"
}

fn heading_count(circle: Circle) -> Text { " ({in_words(circle.hidden_count())} still hidden)" }

fn naming_count(circle: Circle) -> Text {
  count = match circle.hidden_count() {
    0 => " That’s all three."
    1 => " One is still hidden."
    else => " Two are still hidden."
  }

  if circle.dried_by() != circle.named.last() { return count }
  " The print on the cloth was theirs, and dries at once.{count}"
}

fn loss(game: Game) -> Loss {
  names = game.known_strangers().map(sitter => name_of(game, sitter))
  Loss {
    heading: "The tide goes out with {in_words(game.circle().hidden_count())} unnamed",
    escape: "My jar is empty. They were wearing the faces of {names[0]}, {names[1]} and {names[2]}.",
    print: "The last print that counted",
    no_print: "We had no print to go by, so we could only guess.",
    comfort: "It always comes in again.",
  }
}

fn score(game: Game) -> Text {
  rhythm = game.rhythm
  counts = Player.all.map(player => {
    "{played_by(player).called} {rhythm.thumps_in_time.of(player)} of {rhythm.thumps_due(player)}"
  })

  "In time: {counts.join(", ")}"
}

// Eilidh's advice may have to follow a greeting, so they're short.
fn chapter(night: Night) -> Chapter {
  match night {
    :monday => Chapter {
      title: "Three too many",
      opening: "The moon is full, the sea is over the step, and there are three too many singing. "
        + "They take turns to leave a print, one in each verse. Name all three. It uses no water if you’re right.",
      greetings: [
        "She wants nothing this time. She’s had the tune in her head all week, and needs the end of it.",
        "He’s brought his own bucket. He says that singing under water is mostly bubbles.",
        "She’s come to see how the mittens are wearing, and stays to keep time with both claws.",
      ],
      parting: "Dad walks them down to the water, and they all hum the last line differently.",
    }
    :tuesday => Chapter {
      title: "More baking",
      opening: "Twelve sit down, and three of the cakes taste of seaweed. Nobody likes to ask whose they are. "
        + "There are six verses, and the last two are as quick as we can go.",
      greetings: [
        "He’s learned the low part. It shakes a small crab out of his beard.",
        "She owns up to the green sponge. The crunchy bits are meant to be there.",
        "He’s allowed up late if he stays in tune. He has eaten eleven scones.",
      ],
      parting: "They take the crumbs home for the herring, who have heard so much about us.",
    }
    :wednesday => Chapter {
      title: "Ebb and flow",
      opening: "The cloth turns back once in each verse, and three of our neighbours seem very used to that. "
        + "Opposite passes still cancel, whoever left the print.",
      greetings: [
        "She likes the turns best. It’s the only time that everyone else goes sideways too.",
        "He turned so quickly that he’s in a knot. Calum undoes him between verses.",
        "She hums a new tune, from the very bottom of the sea. The cups hum it back.",
      ],
      parting: "They go out with the tide, come back in with it to say thank you, and go out again.",
    }
    :thursday => Chapter {
      title: "Wet chairs",
      opening: "Everyone’s changing seats again, because three of the chairs are damp. "
        + "A visitor who’s been named goes on moving with the rest, so keep your eye on whoever sat there at the gutter.",
      greetings: [
        "He thought that changing chairs was the game, and he’d like to know who’s winning.",
        "She has never sat so near a fire. She turns her own light down, to be polite.",
        "She has sat in every bay on this coast, and says that ours has the best cushions.",
      ],
      parting: "We dry the chairs by the fire. The Conger Boy has left me a button of my own.",
    }
    :friday => Chapter {
      title: "Flat calm",
      opening: "There isn’t a breath of wind, so they can hear us for miles down. "
        + "The cloth turns, the guests change chairs, and three voices are holding the long notes much too long.",
      greetings: [
        "She has my bedtime tune just right now. Dad has to go and look at the weather.",
        "She told the gale to stay at home. She couldn’t hear the tune over it last time.",
        "She’s brought her pups to listen. They’re lined up on the window sill, dripping.",
      ],
      parting: "Long after the lamp is out, we can hear the chorus going on under the bay.",
    }
    :saturday => Chapter {
      title: "The top of the tide",
      opening: "It’s the highest tide of the year, and there are fish in the porch. "
        + "Fourteen chairs, two turns in each verse, and six verses of our quickest song. Dad says he’ll hold the door.",
      greetings: [
        "She did say they wouldn’t trouble us again. But this isn’t trouble, she says, it’s a ceilidh.",
        "She’s taught the song to every seal from here to Rockall. She’s sorry about the noise.",
        "He has flowered, for the first time in ninety years. He puts it down to the high notes.",
      ],
      parting: "The sea goes back down the path. Now we put out three chairs too many, and hope.",
    }
  }
}
