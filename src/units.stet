// The quantities that the supply works in. All are exact, so that two currents can be equal.

pub type Amps = Decimal(3)
pub type Kelvin = Decimal(3)
pub type Kilojoules = Decimal(3)
pub type Litres = Decimal(3)
pub type Tesla = Decimal(6)

pub const max_current: Amps = 500

pub type Current = Amps where 0 <= it <= max_current
pub type Field = Tesla where 0 <= it <= 3
pub type Rate = Amps where it > 0  // the change in one second

// The magnet makes 6 mT for each amp, which is 3 T at its full current.
pub fn field(current: Current) -> Tesla { Tesla.units(6 * current.units) }

// The nearest milliamp, with halves rounded up.
pub fn current_for(wanted: Field) -> Current {
  claim -3 < field(result).units - wanted.units <= 3

  Amps.units((wanted.units + 3) / 6)
}

expect field(500) == 3
expect field(0.001) == 0.000006
expect current_for(0.000002) == 0 and current_for(0.000003) == 0.001
