// Carries out each request on a Supply, and returns its reply. Nothing here waits.
import ./protocol { Command, Query }
import ./refusal { Refusal }
import ./replies
import ./supply { Supply }

pub fn answer(supply: Supply, query: Query) -> Text {
  match query {
    :status => replies.status(supply)
    :plan(course) => replies.plan(supply, course)
    :record => replies.record(supply)
    :help => "OK {protocol.forms.join(", ")}"
  }
}

pub fn run(edit supply: Supply, command: Command, now: Moment) -> Text fails Refusal {
  match command {
    :ramp(course) => {
      supply.start_ramp(course)
      return replies.ramp_started(supply, course)
    }
    :hold => supply.hold()
    :heater_on => supply.heater_on()
    :heater_off => supply.heater_off()
    :fill => supply.fill()
    :quench => supply.press_quench_button(now)
    :reset => supply.reset()
    :skip(seconds) => supply.advance(seconds, now)
  }

  replies.status(supply)
}
