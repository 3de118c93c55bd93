// Reads a request from a line of text.
import ./cryostat { Level }
import ./ramps { Course }
import ./refusal { Refusal }
import ./units { Amps, Current, Field, Litres, Rate, Tesla }

pub const max_line_size = 1_024
const max_skip = 86_400

// How each command is written, for HELP.
pub const forms: [Str] = [
  "STATUS",
  "PLAN amps [rate]",
  "RAMP amps [rate]",
  "HOLD",
  "HEATER ON|OFF",
  "FILL",
  "HELIUM litres",
  "QUENCH",
  "RECORD",
  "RESET",
  "SKIP seconds",
  "PLAN FIELD tesla [rate]",
  "FIELD tesla [rate]",
  "JOB",
  "HELP",
]

type SkipSeconds = Int where 1 <= it <= max_skip

pub type Request = query(Query) | command(Command)
pub type Query = status | plan(Course) | plan_field(Course) | record | job | help

pub type Command =
  | ramp(Course)
  | field(Course)
  | hold
  | heater_on
  | heater_off
  | fill
  | helium(Level)
  | quench
  | reset
  | skip(SkipSeconds)

pub fn parse(line: [u8]) -> Request fails Refusal {
  text = (line.utf8() else fail Refusal.unknown).upper_ascii()
  match text.words().list() {
    ["STATUS"] => :query(:status)
    ["PLAN", "FIELD"] => fail Refusal.usage
    ["PLAN", "FIELD", goal] => :query(:plan_field(parse_field_course(goal, none)))
    ["PLAN", "FIELD", goal, rate] => :query(:plan_field(parse_field_course(goal, rate)))
    ["PLAN", target] => :query(:plan(parse_course(target, none)))
    ["PLAN", target, rate] => :query(:plan(parse_course(target, rate)))
    ["RECORD"] => :query(:record)
    ["JOB"] => :query(:job)
    ["HELP"] => :query(:help)
    ["RAMP", target] => :command(:ramp(parse_course(target, none)))
    ["RAMP", target, rate] => :command(:ramp(parse_course(target, rate)))
    ["FIELD", goal] => :command(:field(parse_field_course(goal, none)))
    ["FIELD", goal, rate] => :command(:field(parse_field_course(goal, rate)))
    ["HOLD"] => :command(:hold)
    ["HEATER", "ON"] => :command(:heater_on)
    ["HEATER", "OFF"] => :command(:heater_off)
    ["FILL"] => :command(:fill)
    ["HELIUM", level] => :command(:helium(parse_level(level)))
    ["QUENCH"] => :command(:quench)
    ["RESET"] => :command(:reset)
    ["SKIP", seconds] => :command(:skip(parse_seconds(seconds)))
    [name, ..] if forms.any(form => form.words().first() == name) => fail Refusal.usage
    else => fail Refusal.unknown
  }
}

fn parse_course(target: Str, rate: Str?) -> Course {
  Course { target: parse_current(target), max_rate: rate.map(word => parse_rate(word)) }
}

fn parse_field_course(goal: Str, rate: Str?) -> Course {
  target = units.current_for(parse_field(goal))
  Course { target, max_rate: rate.map(word => parse_rate(word)) }
}

fn parse_field(word: Str) -> Field {
  tesla = Tesla.read(word) else fail Refusal.bad_field
  Field.of(tesla) else fail Refusal.bad_field
}

fn parse_current(word: Str) -> Current {
  amps = Amps.read(word) else fail Refusal.bad_current
  Current.of(amps) else fail Refusal.bad_current
}

fn parse_level(word: Str) -> Level {
  litres = Litres.read(word) else fail Refusal.bad_level
  Level.of(litres) else fail Refusal.bad_level
}

fn parse_rate(word: Str) -> Rate {
  amps = Amps.read(word) else fail Refusal.bad_rate
  Rate.of(amps) else fail Refusal.bad_rate
}

fn parse_seconds(word: Str) -> SkipSeconds {
  seconds = word.to_int() else fail Refusal.bad_seconds
  SkipSeconds.of(seconds) else fail Refusal.bad_seconds
}
