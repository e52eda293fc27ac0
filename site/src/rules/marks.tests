fn at(minute: Minute) -> Anchor { Anchor { at: minute, words: "at {minute}" } }

fn agreed(label: Label, end: Anchor?) -> Mark {
  Mark { id: 1, position: :agreed(Reading { label, start: at(10), end }) }
}

test "a new dispute has the owners deny the stoppage" {
  var rain = agreed(:rain, at(40))
  rain.dispute(Terms {})
  expect rain.reading(:owners).label == :no_exception and rain.reading(:charterers).label == :rain
  expect rain.is_in_dispute() and rain.label() == :rain
  rain.withdraw_dispute()
  expect rain == agreed(:rain, at(40))
}

test "a settled dispute has one reading, and can be opened again" {
  var rain = agreed(:rain, at(40))
  rain.dispute(Terms {})
  rain.settle(:charterers)
  expect rain.reading(:owners).label == :rain and not rain.is_in_dispute()
  rain.settle(none)
  expect rain.reading(:owners).label == :no_exception
}

test "a missing end is supplied for both parties, but a moved one only for one" {
  var rain = agreed(:rain, none)
  rain.dispute(Terms {})
  rain.move(:owners, :end, at(30))
  expect rain.reading(:charterers).end == at(30)
  rain.move(:charterers, :end, at(50))
  expect rain.reading(:owners).end == at(30) and rain.reading(:charterers).end == at(50)
}

test "a new label brings its own rate" {
  var rain = agreed(:rain, at(40))
  rain.set_rate(:owners, 25)
  expect rain.reading(:charterers).rate_under(Terms {}) == 25
  rain.relabel(:owners, :strike)
  expect rain.reading(:charterers).rate_under(Terms {}) == 50
}

test "no mark turns into laytime, or out of it" {
  var laytime = agreed(:laytime, at(40)), rain = agreed(:rain, at(40))
  laytime.dispute(Terms {})
  laytime.relabel(:owners, :rain)
  rain.relabel(:owners, :laytime)
  expect laytime.reading(:owners).label == :laytime and rain.label() == :rain
}
