// How one change may alter passes and holds, which the store asks of every route.
part of state

// Whether a machine keeps its unexpired passes while it's there, and any new one is for at most 30
// days on the labels that it has a seat with. `license` is as the change left it.
pub fn has_fair_passes(was: Passes, own: Passes, license: License, id: Int, now: Moment) -> Bool {
  keeps_passes = was.given.all(pass => {
    pass.expires_at <= now or own.given.any(kept => kept.covers(pass))
  })

  (keeps_passes or not license.has_machine(id)) and own.given.all(pass => {
    was.given.has(pass)
      or (pass.expires_at <= now + 24h * 30 and license.has_seat_for(id, pass.hardware, now))
  })
}

// Whether that machine has these labels, and fewer machines and holds ahead of it than seats.
pub fn License.has_seat_for(self, id: Int, hardware: Hardware, now: Moment) -> Bool {
  at = @fleet.machines.find_where(machine => machine.id == id) else return false
  @fleet.machines[at].hardware == hardware
    and at + @holds.count_ahead_of(id, now) < @ledger.seats_paid_for()
}

// Whether each machine that has gone leaves a hold until its passes expire, and no other is added.
fn has_fair_holds(
  old_license: License?,
  license: License,
  id: Str,
  before: State,
  now: Moment,
) -> Bool {
  holds = license.holds.recorded
  was = old_license else return holds.is_empty()
  leaves_holds = was.fleet.machines.all(machine => {
    if license.has_machine(machine.id) { return true }
    until = before.offline_until(id, machine.id, now) else return true
    holds.any(hold => hold.machine == machine.id and hold.offline_until == until)
  })

  leaves_holds and holds.all(hold => {
    was.holds.recorded.has(hold)
      or (was.has_machine(hold.machine)
        and not license.has_machine(hold.machine)
        and before.offline_until(id, hold.machine, now) == hold.offline_until)
  })
}

fn keeps_holds(was: License, license: License, now: Moment) -> Bool {
  was.holds.recorded.all(hold => hold.offline_until <= now or license.holds.recorded.has(hold))
}

pub fn License.has_machine(self, id: Int) -> Bool {
  @fleet.machines.any(machine => machine.id == id)
}

// This counts holds that have ended too, so that it doesn't depend on the clock.
fn License.seats_wanted(self) -> Int { @fleet.machines.size + @holds.recorded.size }
