// The most characters that a caption may have. fitting.tests tries the page with captions that are
// all but as long.
import ../rules/night { Kind, Night }
import ../rules/playing
import ../rules/ring { Player }
import ./caption { caption_for }

pub const longest_caption = 320

test "no caption is longer than the page has room for, until the night is settled" (
  night: Night,
  kind: Kind,
  seed: u32,
  player: Player,
) {
  var game = playing.begin(night, seed: seed, kind: kind)
  while game.is_singing() {
    playing.next_thump(edit game)
    _ = game.thump(player)
    expect caption_for(game, true).words.char_count() <= longest_caption
  }

  for seat in playing.innocent_seats(game) {
    var tried = copy game
    playing.name_together(edit tried, seat)
    expect caption_for(tried, true).words.char_count() <= longest_caption
  }

  // Each visitor but the last has their say while the night is still to be settled.
  for seat in playing.hidden_seats(game)[1..] {
    playing.name_together(edit game, seat)
    expect caption_for(game, true).words.char_count() <= longest_caption
    game.sing()
  }
}

// A second choice may take a row from the caption.
pub const longest_beside_two_choices = 190

test "the words still have room once the next verse is offered or chosen" (
  night: Night,
  seed: u32,
) {
  var game = playing.begin(night, seed: seed, kind: :tide)
  while game.is_singing() {
    playing.next_thump(edit game)
    _ = game.thump(Player.all[seed % 2])
    if not game.can_whisper() { continue }
    var tried = copy game
    for seat in playing.hidden_seats(game).reversed()[..2] + playing.innocent_seats(game)[..1] {
      if not tried.can_whisper() { break }
      playing.name_together(edit tried, seat)
      room = if tried.can_cut_verse() { longest_beside_two_choices } else { longest_caption }
      expect caption_for(tried, true).words.char_count() <= room
      tried.cut_verse()
      tried.sing()
      expect caption_for(tried, true).words.char_count() <= longest_caption
    }
  }
}
