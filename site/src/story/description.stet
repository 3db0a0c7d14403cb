// The picture, for someone who can't see it.
import ../rules/game { Game }
import ./islanders { name_of }
import ./telling { telling_of }
import ./visitors { visitor_behind }

pub const of_the_cover =
  "A crayon drawing of a house at night. Wet footprints lead up to it from the sea."

pub const of_sunday =
  "A crayon drawing of Dad sailing home under a tweed sail, with six visitors alongside."

pub fn describe_table(game: Game) -> Text {
  describes_visitors = telling_of(game.kind()).describes_visitors
  names = game.circle().sitters.map(sitter => {
    if describes_visitors and visitor_behind(game, sitter) is some(visitor) {
      "{name_of(game, sitter)} ({visitor.called})"
    } else {
      name_of(game, sitter)
    }
  })

  "A child’s crayon drawing of the table. Sunwise from the left: {names.join(", ")}"
}
