// The seats that are kept for machines which were released while they had an unexpired pass. A hold
// isn't a machine, so nobody can be recognized as it or borrow it.
import server/store
import ./machines { Fleet, Name }
import ./refusals { Refusal }

pub data Hold { machine: Int, name: Name?, offline_until: Moment }

pub fn Hold.is_in_force(self, now: Moment) -> Bool { now < @offline_until }

// Some of these may have ended.
pub type Holds { pub readonly recorded: List<Hold> = [] }
pub Holds is store.Row

pub fn Holds.new() -> Holds { Holds {} }

// Returns the holds that haven't ended, oldest machine first.
pub fn Holds.in_force(self, now: Moment) -> List<Hold> {
  @recorded.filter(hold => hold.is_in_force(now)).sorted_by(hold => hold.machine)
}

pub fn Holds.earliest_end(self, now: Moment) -> Moment? {
  claim if result is some(end) {
    now < end and any hold in @recorded { hold.offline_until == end }
  }

  claim every hold in @recorded {
    if now < hold.offline_until { result is some(end) and end <= hold.offline_until }
  }

  @recorded.filter(hold => hold.is_in_force(now)).map(hold => hold.offline_until).min()
}

// Returns how many of the seats are left for machines. Machines and holds stand in one line, oldest
// first, so a hold that's too far back in it takes none.
pub fn Holds.seats_left(self, fleet: Fleet, seats: Size, now: Moment) -> Size {
  // A machine has a seat just if fewer older machines and holds are ahead of it than there are
  // seats.
  claim every at, machine in fleet.machines {
    (at < result) == (at + @count_ahead_of(machine.id, now) < seats)
  }

  // A new machine would be last in line.
  claim (fleet.machines.size < result)
    == (fleet.machines.size + @recorded.count(hold => now < hold.offline_until) < seats)
  claim result <= seats

  for at, machine in fleet.machines {
    if at + @count_ahead_of(machine.id, now) >= seats { return at }
  }

  max(fleet.machines.size, seats - @recorded.count(hold => hold.is_in_force(now)))
}

pub fn Holds.count_ahead_of(self, machine: Int, now: Moment) -> Size {
  claim result <= @recorded.count(hold => now < hold.offline_until)

  @recorded.count(hold => now < hold.offline_until and hold.machine < machine)
}

pub fn Holds.add(edit self, take hold: Hold) { @recorded.push(hold) }

// Ends that machine's hold early.
pub fn Holds.end(edit self, machine: Int, now: Moment) {
  if not @recorded.any(hold => hold.machine == machine and hold.is_in_force(now)) {
    fail Refusal.no_such_hold
  }

  @recorded.retain(hold => hold.machine != machine)
}

pub fn Holds.forget_ended(edit self, now: Moment) {
  claim every hold in @recorded { (old @recorded).has(hold) }
  claim every hold in old @recorded { hold.offline_until <= now or @recorded.has(hold) }
  claim @recorded.size == (old @recorded).count(hold => now < hold.offline_until)
  claim every id: Int {
    @count_ahead_of(id, now) == (old self).count_ahead_of(id, now)
  }

  @recorded.retain(hold => hold.is_in_force(now))
}
