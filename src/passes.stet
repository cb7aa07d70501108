// The passes with which a license's machines may run offline. One can't be called back, so it
// counts until it expires. Recognition never sees them.
import json { Json }
import server/store
import ./hardware { Hardware, are_similar }

pub type Days = Int where 1 <= it <= 30

const max_label_sets = 10

pub data Pass { hardware: Hardware, expires_at: Moment }

pub fn Pass.is_unexpired(self, now: Moment) -> Bool { now < @expires_at }

// Whether this one lets the same computer run for at least as long.
pub fn Pass.covers(self, other: Pass) -> Bool {
  @hardware == other.hardware and @expires_at >= other.expires_at
}

// Why a check-in that was accepted got no pass. A case's name is the code that the client gets.
pub type NoPass = not_offered | unlike_hardware | too_many_passes
pub NoPass is Json

// Of a machine's passes with the same labels, only the one that expires last is kept.
pub type Passes { pub readonly by_machine: Map<Int, List<Pass>> = Map() }
  claim every _, own in @by_machine {
    own.size <= 10 and every one in own {
      every other in own { are_similar(one.hardware, other.hardware) }
    }
  }

pub Passes is store.Row
pub Passes is Equal

pub fn Passes.new() -> Passes { Passes {} }

// Some of these may have expired.
pub fn Passes.of(self, machine: Int) -> [Pass] {
  own = @by_machine.get(machine) else return []
  own
}

// Returns the latest expiry of that machine's unexpired passes.
pub fn Passes.offline_until(self, machine: Int, now: Moment) -> Moment? {
  claim if result is some(until) {
    now < until and any pass in @of(machine) { pass.expires_at == until }
  }

  claim every pass in @of(machine) {
    if now < pass.expires_at { result is some(until) and pass.expires_at <= until }
  }

  @of(machine).filter(pass => pass.is_unexpired(now)).map(pass => pass.expires_at).max()
}

// Records the pass, or returns why that machine can't have it.
pub fn Passes.add(edit self, machine: Int, take new: Pass, now: Moment) -> NoPass? {
  claim if result is none {
    any pass in @of(machine) { pass.covers(new) }
  } else {
    identical(self, old self)
  }

  // A computer is only turned down for what's still in use.
  claim (result == :unlike_hardware) == any pass in (old self).of(machine) {
    now < pass.expires_at and not are_similar(pass.hardware, new.hardware)
  }

  claim if result is some(reason) and reason != :unlike_hardware {
    reason == :too_many_passes and every pass in @of(machine) {
      @of(machine).size == 10 and now < pass.expires_at and pass.hardware != new.hardware
    }
  }

  unexpired = @of(machine).filter(pass => pass.is_unexpired(now))
  if unexpired.any(pass => not are_similar(pass.hardware, new.hardware)) { return :unlike_hardware }
  if unexpired.any(pass => pass.covers(new)) { return none }

  var own = unexpired.filter(pass => pass.hardware != new.hardware)
  if own.size >= max_label_sets { return :too_many_passes }
  prove are_similar(new.hardware, new.hardware)
  prove every pass in own { are_similar(new.hardware, pass.hardware) } by {
    hardware.similarity_is_mutual(pass.hardware, new.hardware)
  }

  own.push(new)
  @by_machine[machine] = own
  none
}

pub fn Passes.forget(edit self, machine: Int) { _ = @by_machine.swap_remove(machine) }
