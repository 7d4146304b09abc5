type Small = u8 where it <= 5

fn second(n: Small) -> Moment { Moment.from_seconds(n) }

test "a timeline agrees with a value for each second" (settings: List<(Small, Bool?)>) {
  var timeline = Timeline<Bool>.new(), model = List<Bool?>.filled(6, none)
  for (from, value) in settings {
    timeline.set(second(from), value)
    for n in Int(from)..6 { model[n] = value }
  }

  for n, value in model {
    next = model[n..].find_where(later => later != value)
    expect timeline.get(second(u8(n))) == value
    expect timeline.next_change(second(u8(n))) == next.map(gap => second(u8(n + gap)))

    since = (model[..n].find_last_where(earlier => earlier != value) else -1) + 1
    expect timeline.last_change(second(u8(n)))
      == if since == 0 and value is none { earliest } else { second(u8(since)) }
  }
}

test "setting a value back at the same moment leaves no trace" {
  var timeline = Timeline<Int>.new()
  timeline.set(second(1), 7)
  before = timeline
  timeline.set(second(2), 8)
  timeline.set(second(2), 7)
  expect timeline == before
}
