// How one change may alter a license's machines, which the store asks of every route.
part of machines

// Whether this is `earlier` again, or `earlier` after one release or one check-in.
pub fn Fleet.follows(self, earlier: Fleet, seats: i128) -> Bool {
  @has_one_check_in(earlier, seats) or @has_one_release(earlier) or self == earlier
}

// Returns the fleet against which a check-in is judged, if that machine made way for it.
pub fn Fleet.without(self, id: Int) -> Fleet {
  claim result.machines == @machines.filter(machine => machine.id != id)
  claim result.installations == @installations
  claim result.activations == @activations and result.turn == @turn

  var rest = copy self
  rest.machines.retain(machine => machine.id != id)
  rest
}

fn Fleet.has_one_release(self, earlier: Fleet) -> Bool {
  @activations == earlier.activations and @turn == earlier.turn and earlier.machines.any(gone => {
    not @machines.any(machine => machine.id == gone.id)
      and @machines == earlier.machines.filter(machine => machine.id != gone.id)
      and @installations == earlier.installations.filter(each => each.machine != gone.id)
  })
}

// Whether one machine with a seat has checked in, and the others are as they were.
pub fn Fleet.has_one_check_in(self, earlier: Fleet, seats: i128) -> Bool {
  @turn > earlier.turn and any at in 0..@machines.size {
    at < seats
      and @machines[at].last_turn == @turn
      and (@has_recognized(at, earlier) or @has_activated(at, earlier))
      and every other in 0..earlier.machines.size {
        other == at or @machines[other].is_untouched(earlier.machines[other])
      }
  }
}

// A machine can't be handed to a computer that's like none of its copies, unless its own may have
// left it.
fn Fleet.has_recognized(self, at: Size, earlier: Fleet) -> Bool {
  machine = @machines.get(at) else return false
  was = earlier.machines.get(at) else return false
  @machines.size == earlier.machines.size
    and @activations == earlier.activations
    and machine.id == was.id
    and machine.activated_at == was.activated_at
    and (are_similar(was.hardware, machine.hardware)
      or was.may_be_vacant
      or earlier.installations.any(each => {
        each.machine == was.id and are_similar(each.hardware, machine.hardware)
      }))
}

fn Fleet.has_activated(self, at: Size, earlier: Fleet) -> Bool {
  at == earlier.machines.size
    and at == @machines.size - 1
    and @machines[at].id == @activations
    and @activations > earlier.activations
}

// Another machine's check-in may only mark it as possibly vacant.
fn Machine.is_untouched(self, was: Machine) -> Bool {
  self == was or self == Machine { ..was, may_be_vacant: true }
}
