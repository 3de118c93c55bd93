// Plans a ramp through the bands of current, and moves along it a second at a time.
import ./units { Amps, Current, Rate }

// The higher the current, the less the coil can stand, so the slower it has to change.
table Band | low: Current | high: Current | limit: Rate {
  first    | 0            | 200           | 0.5
  second   | 200          | 350           | 0.25
  third    | 350          | 450           | 0.1
  fourth   | 450          | 500           | 0.05
}

pub const max_seconds = 500_000  // The longest ramp goes all the way at a milliamp a second.

// Where a ramp is going. Without a `max_rate`, it runs at each band's limit.
pub data Course { target: Current, max_rate: Rate? = none }

// The part of a ramp that lies in one band.
pub data Leg { from: Current, to: Current, rate: Rate }

// Whether a current may go from `before` to `after` in one second. It states the limits again, in
// milliamps and without the table, so that a slip in either one is caught.
pub spec fn obeys_limits(before: Current, after: Current) -> Bool {
  low = min(before.units, after.units)
  high = max(before.units, after.units)
  high - low <= 500
    and (high <= 200_000 or high - low <= 250)
    and (high <= 350_000 or high - low <= 100)
    and (high <= 450_000 or high - low <= 50)
}

// The least time in which a current could go from `before` to `after`, at the limit of every band
// on the way. It's for judging ramps, so like `obeys_limits` it doesn't use the table.
pub fn least_seconds(before: Current, after: Current) -> Size {
  (fastest_climb_ms(after) - fastest_climb_ms(before)).abs().ceil_div(1_000)
}

// The least time from zero to this current. A milliamp takes 2, 4, 10 or 20 ms, by its band.
fn fastest_climb_ms(current: Current) -> Int {
  2 * min(current.units, 200_000)
    + 4 * (current.units - 200_000).clamp(0, 150_000)
    + 10 * (current.units - 350_000).clamp(0, 100_000)
    + 20 * max(current.units - 450_000, 0)
}

fn Course.rate_in(self, band: Band) -> Rate { min(@max_rate else band.limit, band.limit) }

// The leg is empty if the ramp doesn't pass through the band.
fn Course.leg_in(self, band: Band, from: Current) -> Leg {
  Leg {
    from: from.clamp(band.low, band.high),
    to: @target.clamp(band.low, band.high),
    rate: @rate_in(band),
  }
}

fn Leg.seconds(self) -> Size { (@to.units - @from.units).abs().ceil_div(@rate.units) }

// Returns the legs in the order that they're run.
pub fn Course.legs(self, from: Current) -> List<Leg> {
  legs = Band.all.map(band => @leg_in(band, from)).filter(leg => leg.from != leg.to)
  if @target < from { legs.reversed() } else { legs }
}

// How long it takes to reach the target.
pub fn Course.seconds(self, from: Current) -> Size {
  claim (result == 0) == (from == @target)
  claim result <= max_seconds

  // With no rate of its own, it's as fast as may be. Only its first and last legs are rounded up.
  claim if @max_rate is none { result <= least_seconds(from, @target) + 1 }

  Band.all.sum(band => @leg_in(band, from).seconds())
}

// Returns the current one second later. A step ends at the edge of its band, so that no part of it
// is taken at another band's rate.
pub fn Course.step(self, from: Current) -> Current {
  require from != @target

  claim obeys_limits(from, result)
  claim if @max_rate is some(rate) { (result.units - from.units).abs() <= rate.units }
  claim from < result <= @target or @target <= result < from

  // The plan is exact, so the ramp arrives in just the time that it gave.
  claim @seconds(result) == @seconds(from) - 1

  band = if from < @target { band_above(from) } else { band_below(from) }
  leg = @leg_in(band, from)
  next = leg.step()
  prove @leg_in(band, next) == Leg { ..leg, from: next }
  prove every other: Band {
    if other != band { @leg_in(other, next) == @leg_in(other, from) }
  }

  next
}

fn Leg.step(self) -> Current {
  require @from != @to

  claim Leg { ..self, from: result }.seconds() == @seconds() - 1

  if @from < @to { @from + min(@rate, @to - @from) } else { @from - min(@rate, @from - @to) }
}

fn band_above(current: Current) -> Band {
  Band.all.first_where(band => current < band.high) else panic("a rising current isn't at the top")
}

fn band_below(current: Current) -> Band {
  Band.all.last_where(band => current > band.low) else panic("a falling current isn't at zero")
}
