// Every change is saved through here, so that /healthz can tell when storage has failed. A 5xx from
// anywhere else doesn't count, since a caller can bring some of those about.
import error
import server/http { Request, Response }
import server/saved_state { Author, Edit }
import ./state { database, State }

const alarm_time = 60s

// A change also runs out of time behind a long queue of others, but then those keep ending.
const stuck_time = 10s

// What /healthz goes by. Its times are monotonic, so setting the clock can't end it or draw it out.
pub type Alarm {
  last_failure: MonotonicTime = MonotonicTime.distant_past(),
  last_answer: MonotonicTime = MonotonicTime.distant_past(),
}

pub locked port Watch = Alarm { note, is_healthy }

pub fn Alarm.new() -> Alarm { Alarm {} }

// Takes note of a change that has ended, with its failure if it had one.
fn Alarm.note(edit self, failure: error.Error?, now: MonotonicTime) {
  match failure {
    // It was called off, which says nothing about storage.
    some(error.Error { cause: :stopped | :not_started, .. }) => {}
    some(error.Error { status: 503, cause: :slow, .. }) => if now - @last_answer >= stuck_time {
      @last_failure = now
    }
    some(error.Error { status: 503 | 507, .. }) => @last_failure = now
    else => @last_answer = now
  }
}

fn Alarm.is_healthy(self, now: MonotonicTime) -> Bool { now - @last_failure >= alarm_time }

pub fn is_healthy() -> Bool { Watch.is_healthy(Clock.monotonic()) }

pub fn write(request: Request, by: any Author, make_change: Edit<State, Response>) -> Response {
  watched(() => database.write(request, by, make_change))
}

pub fn change<T: Copy + Owned>(by: any Author, make_change: Edit<State, T>) -> T {
  watched(() => database.change(by, make_change))
}

fn watched<T: Owned>(save: fn() -> T fails error.Error) -> T {
  saved = save() catch failure {
    Watch.note(failure, Clock.monotonic())
    fail failure
  }

  Watch.note(none, Clock.monotonic())
  saved
}
