// When the coil stops superconducting, and what that does to the cryostat.
import ./cryostat { Level, Temperature }
import ./units { Current, Kelvin, Kilojoules, Litres }

const inductance = 40           // henries
const kilojoules_per_litre = 8  // Much of the energy leaves as warm gas, and boils nothing.
const kilojoules_per_kelvin = 100

pub type Cause = button | overheated

// The record of one quench.
pub data Quench {
  at: Moment,
  cause: Cause,
  current: Current,
  energy: Kilojoules,
  helium_lost: Level,
  peak: Temperature,
}

// The coil superconducts below 9.2 K with no current, and below 5.2 K at 500 A.
pub fn is_overheated(coil: Temperature, current: Current) -> Bool {
  claim result == (current > 0 and 1_000 * coil.units >= 9_200_000 - 8 * current.units)

  current > 0 and coil >= 9.2 - Kelvin.units(8 * current.units / 1_000)
}

// Half the inductance times the square of the current, rounded down to a joule.
fn stored_energy(current: Current) -> Kilojoules {
  claim 0 <= result <= 5_000
  claim result.units == current.units * current.units / 50_000

  Kilojoules.units(inductance * current.units * current.units / 2_000_000)
}

// Works out what happens when a coil dumps this current.
pub fn dump(
  current: Current,
  helium: Level,
  coil: Temperature,
  cause: Cause,
  at: Moment,
) -> Quench {
  claim result.at == at and result.cause == cause and result.current == current

  // These give README.md's numbers again, in joules, millilitres and millikelvin.
  spec joules = current.units * current.units / 50_000

  claim result.energy.units == joules
  claim result.helium_lost.units == min(joules / 8, helium.units)
  claim result.peak.units == max(4_200 + joules / 100, coil.units)

  energy = stored_energy(current)
  helium_lost = min(Litres.units(energy.units / kilojoules_per_litre), helium)
  peak = max(cryostat.boiling_point + Kelvin.units(energy.units / kilojoules_per_kelvin), coil)
  Quench { at, cause, current, energy, helium_lost, peak }
}

expect stored_energy(500) == 5_000
expect stored_energy(100) == 200
expect is_overheated(5.2, 500) and not is_overheated(5.199, 500)
expect not is_overheated(60, 0)
