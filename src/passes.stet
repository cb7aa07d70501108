// The passes with which a license's machines may run offline. One can't be called back, so it
// counts until it expires. Recognition never sees them.
import json { Json }
import server/store
import ./hardware { Hardware, are_similar }

pub type OfflineDays = Int where 1 <= it <= 30

const max_label_sets = 10

pub data Pass { hardware: Hardware, expires_at: Moment }

pub fn Pass.is_unexpired(self, now: Moment) -> Bool { now < @expires_at }

// Whether this one lets the same computer run for at least as long.
pub fn Pass.covers(self, other: Pass) -> Bool {
  @hardware == other.hardware and @expires_at >= other.expires_at
}

// Why a check-in that was accepted got no pass. A case's name is the code that the client gets.
pub type NoPass = not_offered | unlike_hardware | too_many_passes
pub NoPass is Json

// One machine's passes, some of which may have expired. Of those with the same labels, only the one
// that expires last is kept.
pub type Passes { pub readonly given: List<Pass> = [] }
  claim @given.size <= 10
  // allow(slow-guard): there are at most ten
  claim every one in @given {
    every other in @given { are_similar(one.hardware, other.hardware) }
  }

pub Passes is store.Row

pub fn Passes.new() -> Passes { Passes {} }

// Returns the latest expiry of the unexpired passes.
pub fn Passes.offline_until(self, now: Moment) -> Moment? {
  claim if result is some(until) {
    now < until and any pass in @given { pass.expires_at == until }
  }

  claim every pass in @given {
    if now < pass.expires_at { result is some(until) and pass.expires_at <= until }
  }

  @given.filter(pass => pass.is_unexpired(now)).map(pass => pass.expires_at).max()
}

// Records the pass, or returns why the machine can't have it.
pub fn Passes.add(edit self, take new: Pass, now: Moment) -> NoPass? {
  claim if result is none {
    any pass in @given { pass.covers(new) }
  } else {
    self == old self
  }

  // A computer is only turned down for what's still in use.
  claim (result == :unlike_hardware) == any pass in old @given {
    now < pass.expires_at and not are_similar(pass.hardware, new.hardware)
  }

  claim if result is some(reason) and reason != :unlike_hardware {
    reason == :too_many_passes and every pass in @given {
      @given.size == 10 and now < pass.expires_at and pass.hardware != new.hardware
    }
  }

  unexpired = @given.filter(pass => pass.is_unexpired(now))
  if unexpired.any(pass => not are_similar(pass.hardware, new.hardware)) { return :unlike_hardware }
  if unexpired.any(pass => pass.covers(new)) { return none }

  var own = unexpired.filter(pass => pass.hardware != new.hardware)
  if own.size >= max_label_sets { return :too_many_passes }
  prove every pass in own { are_similar(new.hardware, pass.hardware) } by {
    hardware.similarity_is_mutual(pass.hardware, new.hardware)
  }

  own.push(new)
  @given = own
  none
}
