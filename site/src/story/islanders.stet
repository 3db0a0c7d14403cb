// The family, and then their neighbours.
import ../rules/game { Game }
import ../rules/night { Night }
import ../rules/ring { Player }

pub table Islander | called: Str {
  ishbel           | "Ishbel"
  calum            | "Calum"
  eilidh           | "Eilidh"
  dad              | "Dad"
  morag            | "Morag"
  angus            | "Angus"
  peigi            | "Peigi"
  kirsty           | "Kirsty"
  donald           | "Donald"
  flora            | "Flora"
  una              | "Una"
  hector           | "Hector"
  seonag           | "Seonag"
  bella            | "Bella"
  roddy            | "Roddy"
  jessie           | "Jessie"
}

pub fn played_by(player: Player) -> Islander {
  if player == :left { :ishbel } else { :calum }
}

// The neighbours take turns to come, so each night has a different company.
pub fn islander(night: Night, sitter: Int) -> Islander {
  for player in Player.all {
    if sitter == player.seat(night.seats) { return played_by(player) }
  }

  neighbours = Islander.all[Int(Islander.morag)..]
  place = if sitter < Player.right.seat(night.seats) { sitter - 1 } else { sitter - 2 }
  neighbours[(place + 5 * Int(night)) % neighbours.size]
}

pub fn name_of(game: Game, sitter: Int) -> Text { islander(game.night(), sitter).called }

pub fn islander_at(game: Game, seat: Int) -> Islander {
  islander(game.night(), game.circle().sitters[seat])
}

test "nobody is at the table twice" {
  for night in Night.all {
    company = List.filled_by(night.seats, sitter => islander(night, sitter))
    expect Set.of(company).size == night.seats
  }
}
