// Those who come up out of the sea, and which of them a stranger turns out to be.
import ../rules/game { Game }

// They're in the order of their own nights, from Monday to Saturday.
pub table Visitor | called: Str {
  seal_wife       | "the Seal Wife"
  tangle_man      | "the Tangle Man"
  auntie_partan   | "Auntie Partan"
  conger_boy      | "the Conger Boy"
  lantern_widow   | "the Lantern Widow"
  grandmother_ebb | "Grandmother Ebb"
}

// Who this sitter really is, once the players may know. The night's own visitor is met first, and
// then the next nights'. They go by the order of naming, so that who one is says nothing of the
// rest.
pub fn visitor_behind(game: Game, sitter: Int) -> Visitor? {
  met_before = try game.known_strangers().find(sitter)
  Visitor.all[(Int(game.night()) + met_before) % Visitor.all.size]
}
