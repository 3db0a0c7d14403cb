// All that one picture is drawn from. Times are in milliseconds, on the session's clock.
import ../rules/game { Game }
import ../rules/rhythm { Thump }
import ../rules/ring { Player }
import ./point { ease }

// The words wait this long for the paint, so as not to spoil it.
pub const wash_time = 2200.0

pub data Blow { thump: Thump, time: F64 }
pub data Wash { sitter: Int, time: F64 }

// Which page of the picture book is open.
pub type Leaf = cover | kitchen | sunday

pub data Frame {
  game: Game,
  leaf: Leaf = :kitchen,
  now: F64 = 0.0,
  last_blows: Map<Player, Blow> = Map(),
  sighted_at: F64 = 0.0,
  last_wash: Wash? = none,
  sung_at: F64 = 0.0,
  counts_aloud: Bool = false,
  may_zoom: Bool = false,
}

pub fn Frame.seconds_since(self, time: F64) -> F64 { (@now - time) / 1000.0 }

// What goes with the words waits for the paint too, and then fades in from 0 to 1.
pub fn Frame.words_shown(self) -> F64 {
  last = @last_wash else return 0.0
  ease(@seconds_since(last.time), wash_time / 1000.0, (wash_time + 800.0) / 1000.0)
}
