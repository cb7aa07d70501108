// The machines that use a license, and how a check-in is matched to one of them.
import json { Json }
import server/store
import ./hardware { Hardware, are_similar, similarity }
import ./refusals { Refusal }

// It helps a customer choose which machine to release, and plays no part in matching.
pub type Name = Text where 1 <= it.char_count() <= 100

// What an installation sends when it checks in.
pub data Report { hardware: Hardware, name: Name? = none }
pub Report is Json

pub data Machine {
  id: Int,
  name: Name?,
  hardware: Hardware,
  activated_at: Moment,
  last_seen_at: Moment,
}

pub type Fleet {
  pub readonly machines: List<Machine> = [],  // oldest first
  pub readonly activations: Int = 0,  // how many there have ever been, which numbers the machines
}

pub Fleet is store.Row

pub fn Fleet.new() -> Fleet { Fleet {} }

// Returns the id of the machine that sent the report, and activates it if it's new.
pub fn Fleet.check_in(edit self, report: Report, seats: Int, now: Moment) -> Int {
  id = @recognize(report) else @activate(report, seats, now)
  edit machine =
    @machines.first_where(each => each.id == id) else panic("it was just found or added")
  machine.hardware = report.hardware  // so that gradual changes can add up to a whole new computer
  machine.last_seen_at = now
  if report.name is not none { machine.name = report.name }
  id
}

fn Fleet.recognize(self, report: Report) -> Int? {
  similar = @machines.filter(machine => are_similar(machine.hardware, report.hardware))
  similar.max_by(machine => similarity(machine.hardware, report.hardware))?.id
}

fn Fleet.activate(edit self, report: Report, seats: Int, now: Moment) -> Int {
  if @machines.size >= seats { fail Refusal.no_free_seat }
  @activations += 1
  @machines.push(Machine {
    id: @activations,
    name: none,
    hardware: report.hardware,
    activated_at: now,
    last_seen_at: now,
  })

  @activations
}

pub fn Fleet.release(edit self, id: Int) {
  if not @machines.any(machine => machine.id == id) { fail Refusal.no_such_machine }
  @machines.retain(machine => machine.id != id)
}
