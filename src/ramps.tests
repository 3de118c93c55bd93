test "a full ramp takes 50 minutes, either way" {
  expect Course { target: 500 }.seconds(0) == 3_000
  expect Course { target: 0 }.seconds(500) == 3_000
}

test least_seconds {
  0, 0         => 0
  0, 200       => 400
  0, 200.001   => 401
  350, 200     => 600
  350, 450     => 1_000
  500, 450     => 1_000
  500, 499.999 => 1
}

test "a falling ramp runs its slowest leg first" {
  expect Course { target: 190 }.legs(360) == [
    Leg { from: 360, to: 350, rate: 0.1 },
    Leg { from: 350, to: 200, rate: 0.25 },
    Leg { from: 200, to: 190, rate: 0.5 },
  ]
}

test "a chosen rate slows a ramp, but never speeds it up" {
  expect Course { target: 400, max_rate: 0.2 }.legs(100).map(leg => leg.rate) == [0.2, 0.2, 0.1]
  expect Course { target: 500, max_rate: 9_000 }.seconds(0) == 3_000
}

test "a step ends at the edge of a band, and the next one takes the new band's rate" {
  rising = Course { target: 300 }
  expect rising.step(199.9) == 200
  expect rising.step(200) == 200.25

  falling = Course { target: 0 }
  expect falling.step(200.1) == 200
  expect falling.step(200) == 199.5
}

test "the legs join up, from the start to the target" (from: Current, course: Course) {
  var reached = from, seconds = 0
  for leg in course.legs(from) {
    expect leg.from == reached
    reached = leg.to
    seconds += leg.seconds()
  }

  expect reached == course.target
  expect seconds == course.seconds(from)
}
