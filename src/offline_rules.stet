// How one change may alter a license's passes and holds, which the store asks of every route.
part of state

// Whether each unexpired pass still counts, with its machine or as a hold, and any new one is fair.
fn has_fair_passes(old_license: License?, license: License, now: Moment) -> Bool {
  was = old_license else return license.passes.by_machine.is_empty()
  keeps_passes(was, license, now) and adds_fair_passes(was, license, now)
}

fn keeps_passes(was: License, license: License, now: Moment) -> Bool {
  was.fleet.machines.all(machine => {
    was.passes.of(machine.id).all(pass => {
      pass.expires_at <= now or license.accounts_for(machine.id, pass)
    })
  })
}

fn License.accounts_for(self, machine: Int, pass: Pass) -> Bool {
  if @has_machine(machine) {
    @passes.of(machine).any(kept => kept.covers(pass))
  } else {
    @holds.recorded.any(hold => hold.machine == machine and hold.offline_until >= pass.expires_at)
  }
}

fn License.has_machine(self, id: Int) -> Bool { @fleet.machines.any(machine => machine.id == id) }

// A new pass is for the present labels of a machine that has a seat, and for 30 days at most.
fn adds_fair_passes(was: License, license: License, now: Moment) -> Bool {
  seated = license.fleet.seated(was.usable_seats(now))
  every id, own in license.passes.by_machine {
    own.all(pass => {
      was.passes.of(id).has(pass)
        or (pass.expires_at <= now + 24h * 30
          and seated.any(machine => machine.id == id and machine.hardware == pass.hardware))
    })
  }
}

// Whether any new hold is for a machine that has just been released, and ends with its last pass.
fn has_fair_holds(old_license: License?, license: License, now: Moment) -> Bool {
  was = old_license else return license.holds.recorded.is_empty()
  license.holds.recorded.all(hold => {
    was.holds.recorded.has(hold)
      or (was.has_machine(hold.machine)
        and not license.has_machine(hold.machine)
        and was.passes.offline_until(hold.machine, now) == hold.offline_until)
  })
}

fn keeps_holds(was: License, license: License, now: Moment) -> Bool {
  was.holds.recorded.all(hold => hold.offline_until <= now or license.holds.recorded.has(hold))
}

// This counts holds that have ended too, so that it doesn't depend on the clock.
fn License.seats_wanted(self) -> Int { @fleet.machines.size + @holds.recorded.size }
