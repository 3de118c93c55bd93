// Words the replies, each of which is one line.
import ./supply { Supply }
import ./units

pub fn status(supply: Supply) -> Text {
  "OK output={supply.output} magnet={supply.magnet} field={units.field(supply.magnet)}"
}

pub fn refusal(name: Str, explanation: Str) -> Text { "ERR {name} {explanation}" }
