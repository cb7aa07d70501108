// One license: what was bought, the machines that use it, and the seats that are held.
import server/store
import ./holds { Hold, Holds }
import ./machines { Fleet, Report }
import ./purchases { Ledger }
import ./state { has_fair_machines, has_seat_for, is_customers_change }

// A license key is shown once, and only its hash is kept.
pub type License {
  pub readonly key_hash: Text,
  pub ledger: Ledger,
  pub fleet: Fleet,
  pub holds: Holds = Holds(),
}

pub License is store.Row

pub fn License.new(key_hash: Str, take ledger: Ledger) -> License {
  License { key_hash, ledger, fleet: Fleet() }
}

pub fn License.replace_key(edit self, key_hash: Str) { @key_hash = key_hash }

pub fn License.has_machine(self, id: Int) -> Bool {
  @fleet.machines.any(machine => machine.id == id)
}

// Returns how many seats the machines may use, which is those that no hold takes.
pub fn License.usable_seats(self, now: Moment) -> Size {
  claim result <= @ledger.seats_paid_for()

  @holds.seats_left(@fleet, @ledger.seats(), now)
}

// Checks the computer in to the fleet, with the seats that no hold takes, and returns its machine.
pub fn License.take_seat(edit self, report: Report, new_ticket: Str, now: Moment) -> Int {
  claim if succeeds { has_seat_for(self, result, report.hardware, now) }
  claim if succeeds { is_customers_change(old self, self, now) }
  claim if succeeds { has_fair_machines(old self, self, now) }
  claim if succeeds {
    @fleet.has_one_check_in(old @fleet, (old self).usable_seats(now))
  }

  claim every hold in @holds.recorded { (old @holds.recorded).has(hold) }
  claim every at, was in old @fleet.machines { @fleet.machines.get(at)?.id == was.id }

  // Nobody is refused a seat while one is neither used nor held.
  claim if fails :no_free_seat {
    @fleet.machines.size + @holds.recorded.count(hold => now < hold.offline_until)
      >= @ledger.seats_paid_for()
  }

  machine = @fleet.check_in(report, new_ticket, @usable_seats(now), now)
  spec at = @fleet.machines.find_where(each => each.id == machine) else 0
  prove at < (old self).usable_seats(now) and @fleet.machines[at].id == machine
  prove @fleet.machines[at].hardware == report.hardware
  prove at + @holds.count_ahead_of(machine, now) < @ledger.seats_paid_for()

  // A hold that has ended is kept until its seat may be in use. So a clock that was ahead for a
  // while doesn't end it for good, and one that's set back doesn't take the seat back.
  if @fleet.machines.size + @holds.recorded.size > @ledger.seats() { @holds.forget_ended(now) }
  machine
}

// `offline_until` is when that machine's passes expire, if it has any that haven't.
pub fn License.release(edit self, id: Int, offline_until: Moment?) {
  name = @fleet.machines.first_where(machine => machine.id == id)?.name
  @fleet.release(id)
  if offline_until is some(until) { @holds.add(Hold { machine: id, name, offline_until: until }) }
}
