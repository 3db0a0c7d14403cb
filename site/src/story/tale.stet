// The week's story: who comes up out of the sea each night, and what they want with the cloth.
import ../rules/game { Game }
import ../rules/night { Night }
import ./islanders { name_of }
import ./telling { Chapter, Loss, Prizes, Telling }

pub const prologue =
  "I’m Eilidh, and I drew this. The neighbours come to thump our wet tweed until it shrinks. "
    + "We always put out a chair for Dad, though his boat never came home. But this week every chair is full, "
    + "and I know every face, and there’s one too many singing."

pub const epilogue =
  "Nobody works on a Sunday, so we were all on the shore when a tweed sail came round the point. "
    + "They’d kept him alive on the far skerry since the storm, but nothing in the sea is warm, "
    + "so they had to come and ask. We still put out one chair too many. "
    + "Now it’s the spring tide, and they’re back for the singing. Choose a day to join them."

pub const ordinary_night = Telling {
  after_day: "",
  noun: "night",
  chapter,
  old_print: "The last one",
  loss,
  prizes: Prizes {
    called: "Shells",
    all_named: "Visitor named",
    none_wasted: "Right first time",
    score,
    aim: "aim for two in three",
  },
}

fn loss(game: Game) -> Loss {
  Loss {
    heading: "It was wearing {name_of(game, game.known_strangers()[0])}’s face",
    escape: "My jar is empty, and it slips away to the shore unnamed.",
    print: "The last print",
    no_print: "No print came up, so we could only guess. A thump has to land just as the ring closes.",
    comfort: "It’ll be back.",
  }
}

fn score(game: Game) -> Text {
  "{game.rhythm.thumps_in_time.total()} of {game.thumps_due()} thumps in time"
}

fn chapter(night: Night) -> Chapter {
  match night {
    :monday => Chapter {
      title: "Cold hands",
      opening: "When the lamp gutters, the stranger leaves a handprint on the cloth. It travels unseen, one seat "
        + "with each pass, until one of you thumps it up. Count the passes, count back that many seats, "
        + "and both whisper who it was. Tonight I’ll count with you.",
      greetings: [
        "Sea folk can’t ask for a thing until they’ve been named, so she’s very glad you did. "
          + "She wants enough tweed to wrap two feet. She hasn’t any feet. "
          + "“Well, you’ve hands,” says Ishbel, “and the cloth’s not done.”",
      ],
      parting: "She carries her piece down to the water, holding it over her head to keep it dry.",
    }
    :tuesday => Chapter {
      title: "A crowded table",
      opening: "Word has got round, and twelve sit down. Nobody’s frightened, but everyone has brought baking. "
        + "The print has further to travel tonight, and the song is quicker. "
        + "The thump in the dark is nought, and the next one is one.",
      greetings: [
        "He drips politely, and someone slides a bucket under him. He’d like enough for a bonnet, please, "
          + "to fit a head much like Calum’s. It has to be cloth that warm hands have worked. "
          + "They’ve tried weaving weed, and it’s no use.",
      ],
      parting: "He takes a scone as well. He says it’s for a friend who is tired of limpets.",
    }
    :wednesday => Chapter {
      title: "Widdershins",
      opening: "The cloth has a twist in it, so once in each verse we call “Turn!” and send it back the other way. "
        + "The print goes back too. Two passes on and three back leaves it one seat behind where it began.",
      greetings: [
        "That explains why she came in sideways. She wants mittens, and she’s brought the measurements, "
          + "knotted in a fishing line. The left one needs only half a thumb. "
          + "Ishbel puts down the cloth and goes very quiet.",
      ],
      parting: "Calum sews the mittens himself. He doesn’t need to look at the measurements.",
    }
    :thursday => Chapter {
      title: "Changing chairs",
      opening: "There’s a draught, and everyone keeps offering everyone else the warm seat. "
        + "Counting back finds the chair that the print came from. "
        + "If its sitter has moved since the lamp guttered, follow them, and name the seat they’re in now.",
      greetings: [
        "He’s hardly older than me, and he’s been told not to tell. He needs a whole coat, quickly, "
          + "because somebody has a cough. To pay for it he puts a brass button on the table. "
          + "I know that button. I cut my teeth on it.",
      ],
      parting: "Nobody goes home. The neighbours sit up sewing, and the coat is ready for the morning tide.",
    }
    :friday => Chapter {
      title: "The gale",
      opening: "The wind is lifting the thatch, and twelve people have walked through it to get here. "
        + "Tonight the cloth turns and the guests change chairs. "
        + "It might help if one of you counts, and the other watches who moves.",
      greetings: [
        "She lives too deep for talking, so she hums. It’s the tune Dad made up for putting me to bed, "
          + "and she has it nearly right. Then she draws a boat in the wet on the table, "
          + "with a hole in it the size of a good thick patch.",
      ],
      parting: "We give her the patch and a pot of tar. I watch her light going out under the waves, due west.",
    }
    :saturday => Chapter {
      title: "The whole island",
      opening: "Fourteen chairs, and every scrap of wool on the island. The cloth turns twice in each verse, "
        + "nobody can sit still, and it’s the quickest song we know. "
        + "The tide has come right up to the door, and is waiting there.",
      greetings: [
        "She’s older than the island, and she has wiped all her feet. She says this is the last time "
          + "they’ll trouble us, and she’s sorry, but she needs the whole cloth. "
          + "She’d like it cut with three corners.",
      ],
      parting: "It takes all of us to carry it to the water. Then the wind goes round to the west.",
    }
  }
}
