// The computers that tests share.
import ./hardware { Hardware }
import ./machines { Report }

// Returns hardware that has all six parts, and shares none with that of any other name.
pub fn computer(name: Str) -> Hardware {
  label = "{name}'s part"
  Hardware { board: label, disk: label, network: label, cpu: label, gpu: label, memory: label }
}

pub const desk = computer("desk")

// A copy of the app, which keeps the last ticket that it was given. Copying this clones it.
pub data App { hardware: Hardware, ticket: Text? = none }

pub fn App.report(self) -> Report { Report { hardware: @hardware, ticket: @ticket } }

// Drawn values are few, so that two steps of a history often name the same one.
pub type Bit = Int where 0 <= it <= 1
pub type Small = Int where 0 <= it < 4
