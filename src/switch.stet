// The persistent switch, a short length of superconductor across the coil. While it's cold it
// closes the loop, and the magnet ignores the supply. Its heater opens it.

pub const warming_seconds = 30
pub const cooling_seconds = 60

type Countdown = Int where 1 <= it <= cooling_seconds

pub type Switch = closed | warming(Countdown) | open | cooling(Countdown)

pub fn Switch.is_heated(self) -> Bool { self is :warming(_) | :open }

// How long it has left to warm or cool. Until then, nobody can tell whether it's open or closed.
pub fn Switch.seconds_to_settle(self) -> Countdown? {
  match self {
    :warming(left) | :cooling(left) => left
    :closed | :open => none
  }
}

pub fn Switch.heated(self) -> Switch {
  if @is_heated() { self } else { :warming(warming_seconds) }
}

pub fn Switch.unheated(self) -> Switch {
  if @is_heated() { :cooling(cooling_seconds) } else { self }
}

pub fn Switch.settled(self) -> Switch {
  if @is_heated() { :open } else { :closed }
}

pub fn Switch.after_a_second(self) -> Switch {
  match self {
    :warming(left) => if left > 1 { :warming(left - 1) } else { :open }
    :cooling(left) => if left > 1 { :cooling(left - 1) } else { :closed }
    :closed | :open => self
  }
}

// What this many seconds do to a switch whose heater is left alone.
pub spec fn has_counted_down(before: Switch, after: Switch, seconds: Int) -> Bool {
  match before {
    :warming(left) if seconds < left => after is :warming(rest) and rest == left - seconds
    :cooling(left) if seconds < left => after is :cooling(rest) and rest == left - seconds
    :warming(_) | :open => after is :open
    :cooling(_) | :closed => after is :closed
  }
}
