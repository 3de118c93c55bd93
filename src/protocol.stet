// Reads a request from a line of text.
import ./ramps { Course }
import ./units { Amps, Current, Rate }

pub type Request = status | plan(Course)

pub table BadLine | explanation: Str {
  unknown         | "there's no such command"
  usage           | "the command has the wrong arguments"
  bad_current     | "a current is 0 to 500 A, with three decimals at most"
  bad_rate        | "a rate is at least 0.001 A/s, with three decimals at most"
}

pub fn parse(line: [u8]) -> Request fails BadLine {
  text = (line.utf8() else fail BadLine.unknown).upper_ascii()
  match text.words().list() {
    ["STATUS"] => :status
    ["PLAN", target] => :plan(Course { target: parse_current(target) })
    ["PLAN", target, rate] =>
      :plan(Course { target: parse_current(target), max_rate: parse_rate(rate) })
    ["STATUS" | "PLAN", ..] => fail BadLine.usage
    else => fail BadLine.unknown
  }
}

fn parse_current(word: Str) -> Current {
  amps = Amps.read(word) else fail BadLine.bad_current
  Current.of(amps) else fail BadLine.bad_current
}

fn parse_rate(word: Str) -> Rate {
  amps = Amps.read(word) else fail BadLine.bad_rate
  Rate.of(amps) else fail BadLine.bad_rate
}
