// The vessel of liquid helium that keeps the coil cold. Its cold head makes up for all the heat
// that leaks in, so helium is only lost while the supply adds some more.
import ./units { Litres }

pub const capacity: Litres = 1_000
pub const reserve: Litres = 500  // No ramp may end with less.

pub type Level = Litres where 0 <= it <= capacity

// What is heating the helium.
pub data Load { leads_are_live: Bool, heater_is_on: Bool, field_is_changing: Bool }

// How much helium boils in one second.
pub fn Load.boil_off(self) -> Litres {
  leads: Litres = if @leads_are_live { 0.005 } else { 0 }
  heater: Litres = if @heater_is_on { 0.010 } else { 0 }
  coil: Litres = if @field_is_changing { 0.015 } else { 0 }
  leads + heater + coil
}

// The field follows a ramp only if the heater is holding the switch open.
pub fn load_of_ramp(heater_is_on: Bool) -> Load {
  Load { leads_are_live: true, heater_is_on, field_is_changing: heater_is_on }
}

// An empty vessel has nothing left to boil.
pub fn after_boiling(level: Level, boiled: Litres) -> Level {
  require boiled >= 0

  level - min(boiled, level)
}
