// How a machine that has gone quiet makes way for a computer that needs its seat.
import settings
import ./machines { Machine }

pub type Days = Int where 1 <= it <= 365

// How long a machine may be quiet. Without `days`, none is ever idle.
pub data IdleLimit { days: Days? }

pub fn from_settings() -> IdleLimit {
  IdleLimit { days: settings.int("IDLE_DAYS", min: 1, max: 365) }
}

pub fn IdleLimit.is_idle(self, machine: Machine, now: Moment) -> Bool {
  claim result
    == (@days is some(days)
      and now.micros() - machine.last_seen_at.micros() >= days * 86_400_000_000)

  @days is some(days) and now - machine.last_seen_at >= 24h * days
}
