fn second(n: u8) -> Moment { Moment.from_seconds(n) }

fn seconds(from: u8, until: u8) -> Period { Period { from: second(from), until: second(until) } }

test "a period holds its start, and not its end" {
  expect [0, 1, 2, 3].map(n => seconds(1, 3).has(second(u8(n)))) == [false, true, true, false]
}

test "a period can't be empty or run backward" {
  expect Period.between(second(1), second(2)) == seconds(1, 2)
  expect Period.between(second(2), second(2)) is none
  expect Period.between(second(3), second(2)) is none
}

test "periods that only touch don't overlap" {
  expect seconds(1, 3).overlap(seconds(3, 5)) is none
  expect seconds(1, 4).overlap(Period { from: second(3) }) == seconds(3, 4)
}

test "the first and last moments have periods" {
  at = each(earliest, Moment.checked_from_micros(1 << 59) else panic("that is a Moment"))
  expect Period.instant(at).has(at) and Period.always().has(at)
}
