// Words the replies, each of which is one line.
import ./ramps { Course }
import ./supply { Supply }
import ./units

pub fn status(supply: Supply) -> Text {
  "OK output={supply.output} magnet={supply.magnet} field={units.field(supply.magnet)}"
}

// Describes the ramp that would follow this course from where the supply is now.
pub fn plan(supply: Supply, course: Course) -> Text {
  legs = course.legs(supply.output).map(leg => "{leg.from}>{leg.to}@{leg.rate}")
  route: Text = if legs.is_empty() { "none" } else { legs.join(",") }
  "OK seconds={course.seconds(supply.output)} legs={route}"
}

pub fn refusal(name: Str, explanation: Str) -> Text { "ERR {name} {explanation}" }
