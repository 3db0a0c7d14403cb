// What's remembered between visits.
import json { Json }
import storage
import ./rules/night { Kind, Night }

type ShellCount = Int where 0 <= it <= 3

// `shells` has the most that each night has earned, by the night's name, and `pearls` the most that
// its tide has.
data Saved {
  shells: Map<Text, ShellCount> = Map(),
  pearls: Map<Text, ShellCount> = Map(),
  is_muted: Bool = false,
  wants_count: Bool = false,
}

Saved is Json

fn Saved.record(edit self, night: Night, kind: Kind, earned: ShellCount) {
  claim if kind == :ordinary {
    @shells.get(night.name) == max(earned, (old @shells).get(night.name) else 0)
  }

  claim if kind == :tide {
    @pearls.get(night.name) == max(earned, (old @pearls).get(night.name) else 0)
  }

  // No night's best ever falls.
  claim every name, best in old @shells { (@shells.get(name) else 0) >= best }
  claim every name, best in old @pearls { (@pearls.get(name) else 0) >= best }

  // Pearls and shells never change each other.
  claim if kind == :tide {
    identical(@shells, old @shells)
  } else {
    identical(@pearls, old @pearls)
  }

  edit bests = if kind == :tide { @pearls } else { @shells }
  bests[night.name] = max(earned, bests.get(night.name) else 0)
}

live saved = storage.slot("one-too-many-singing", Saved {})

pub live is_muted = @saved.value.is_muted

pub fn set_muted(wanted: Bool) { @saved.change(it => it.is_muted = wanted) }

pub live wants_count = @saved.value.wants_count

pub fn set_wants_count(wanted: Bool) { @saved.change(it => it.wants_count = wanted) }

pub fn shells(night: Night) -> Int { @saved.value.shells.get(night.name) else 0 }

pub fn pearls(night: Night) -> Int { @saved.value.pearls.get(night.name) else 0 }

// The first night that hasn't been won, or none once it's Sunday.
pub live next_night = Night.all.first_where(night => shells(night) == 0)

pub fn record(night: Night, kind: Kind, earned: ShellCount) {
  @saved.change(it => it.record(night, kind, earned))
}
