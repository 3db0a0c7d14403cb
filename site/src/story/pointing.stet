// The heading over a player's keys, which says who they're pointing at.
import ../rules/game { Game }
import ../rules/ring { Player }
import ./islanders { islander_at, played_by }

pub fn finger_words(game: Game, player: Player) -> Text {
  name = played_by(player).called
  finger = game.whispers.finger(player)
  if not game.can_whisper() or finger.seat == player.seat(game.night().seats) { return name }
  if game.is_changing(finger.seat) { return "{name}: wait till they sit" }
  suspect = islander_at(game, finger.seat).called
  if game.cleared.has(game.circle().sitters[finger.seat]) { return "{name}: it isn’t {suspect}" }
  if game.circle().named.has(game.circle().sitters[finger.seat]) { return "{name}: already named" }
  if finger.has_whispered { "{name} whispers “{suspect}”" } else { "{name} points at {suspect}" }
}
