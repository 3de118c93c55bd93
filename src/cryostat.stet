// The vessel of liquid helium that keeps the coil cold. Its cold head makes up for all the heat
// that leaks in, so helium is only lost while the supply adds some more.
import ./units { Current, Kelvin, Litres }

pub const capacity: Litres = 1_000
pub const reserve: Litres = 500  // No ramp may end with less.
const coil_top: Litres = 400     // With less, part of the coil is out of the liquid.

pub const boiling_point: Kelvin = 4.2
pub const max_ramp_temperature: Kelvin = 5  // No ramp may start with a warmer coil.

pub type Level = Litres where 0 <= it <= capacity
pub type Temperature = Kelvin where boiling_point <= it <= 60

// What is heating the helium.
pub data Load { leads_are_live: Bool, heater_is_on: Bool, field_is_changing: Bool }

// How much helium boils in one second.
pub fn Load.boil_off(self) -> Litres {
  leads: Litres = if @leads_are_live { 0.005 } else { 0 }
  heater: Litres = if @heater_is_on { 0.010 } else { 0 }
  coil: Litres = if @field_is_changing { 0.015 } else { 0 }
  leads + heater + coil
}

// The field follows a ramp only if the heater is holding the switch open.
pub fn load_of_ramp(heater_is_on: Bool) -> Load {
  Load { leads_are_live: true, heater_is_on, field_is_changing: heater_is_on }
}

// With no ramp, the leads are only live if they carry a current.
pub fn load_at_rest(output: Current, heater_is_on: Bool) -> Load {
  Load { leads_are_live: output > 0, heater_is_on, field_is_changing: false }
}

// An empty vessel has nothing left to boil.
pub fn after_boiling(level: Level, boiled: Litres) -> Level {
  require boiled >= 0

  level - min(boiled, level)
}

// Where the coil's temperature would end up if nothing changed.
fn steady_temperature(level: Level, load: Load) -> Temperature {
  heater: Kelvin = if load.heater_is_on { 0.1 } else { 0 }
  ramping: Kelvin = if load.field_is_changing { 0.4 } else { 0 }
  exposure = Kelvin.units(max(coil_top.units - level.units, 0) / 10)  // 0.1 K for each litre short
  boiling_point + heater + ramping + exposure
}

// Each second, the coil goes a hundredth of the way to its steady temperature. That's rounded up,
// so that it does get there.
pub fn next_temperature(coil: Temperature, level: Level, load: Load) -> Temperature {
  steady = steady_temperature(level, load)
  change = Kelvin.units((steady - coil).abs().units.ceil_div(100))
  if coil < steady { coil + change } else { coil - change }
}
