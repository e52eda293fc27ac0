fn laytime_of(minutes: Minute, allowed: Int, exceptions_end: Bool) -> Laytime {
  Laytime { start: 0, end: minutes, allowance: allowed * 100, exceptions_end }
}

fn outline(counted: Run) -> List<(Int, Int, Int)> {
  counted.stretches.map(stretch => (Int(stretch.from), Int(stretch.to), Int(stretch.rate)))
}

test "overlapping stoppages count each minute once, at the lowest rate" {
  spells = [Spell { from: 10, to: 50, rate: 50 }, Spell { from: 30, to: 70, rate: 0 }]
  counted = run(laytime_of(100, 500, true), spells)
  expect outline(counted) == [(0, 10, 100), (10, 30, 50), (30, 50, 0), (50, 70, 0), (70, 100, 100)]
  expect counted.used == 5000 and counted.ran_out_at() is none
  expect counted.used_at(20) == 1500 and counted.used_at(900) == 5000
}

test "a stoppage after the allowance has run out deducts only if the contract lets it" {
  rain = [Spell { from: 60, to: 80, rate: 0 }]
  expect run(laytime_of(100, 60, true), rain).used == 10_000
  expect run(laytime_of(100, 60, false), rain).used == 8000
  expect run(laytime_of(100, 61, true), rain).used == 8000
}

test "the allowance can run out in the middle of a stoppage" {
  counted = run(laytime_of(100, 10, true), [Spell { from: 0, to: 100, rate: 30 }])
  expect outline(counted) == [(0, 34, 30), (34, 100, 100)]
  expect counted.ran_out_at() == 34
}

test "a clock that never runs has no stretches" {
  counted = run(laytime_of(0, 10, true), [Spell { from: 0, to: 5, rate: 0 }])
  expect counted.stretches.is_empty() and counted.used == 0 and counted.used_at(3) == 0
}

test "the clock agrees with a clerk who counts minute by minute" (
  drawn: List<(u8, u8, Rate)>,
  start: u8,
  length: u8,
  allowed: u8,
  exceptions_end: Bool,
) {
  spells = drawn.map(((from, to, rate)) => Spell { from, to, rate })
  end = Int(start) + length
  allowance = Int(allowed) * 100
  counted = run(Laytime { start, end, allowance, exceptions_end }, spells)

  var used = 0, ran_out: Int? = if allowed == 0 { Int(start) } else { none }
  for minute in Int(start)..end {
    expect counted.used_at(minute) == used
    rates = spells.filter(spell => spell.from <= minute < spell.to).map(spell => Int(spell.rate))
    used += if exceptions_end and ran_out is not none { 100 } else { rates.min() else 100 }
    if ran_out is none and used >= allowance { ran_out = minute + 1 }
  }

  expect counted.used == used and counted.ran_out_at() == ran_out
}
