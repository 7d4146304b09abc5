import pathtime { Followed, Removal }
import ./helpers { day, history_of, item_at }

test "an old path leads to its own item, and not to the one that has the path now" {
  var history = history_of(["/Sales", "/Sales/EMEA", "/Archive"])
  history.move(day(2), "/Sales", "/Archive")
  _ = history.create(day(3), "/Sales")
  newer = history.create(day(3), "/Sales/EMEA")

  expect history.follow("/Sales/EMEA", day(1), day(9)) == Followed {
    item: item_at(history, "/Sales/EMEA"),
    whereabouts: :lives_at("/Archive/Sales/EMEA"),
  }

  expect history.follow("/Sales/EMEA", day(3), day(9))
    == Followed { item: newer, whereabouts: :lives_at("/Sales/EMEA") }
  expect history.follow("/Sales/EMEA", day(2), day(9)) is none
}

test "a removed item says when it went, and from where" {
  var history = history_of(["/a", "/a/x"])
  history.rename(day(2), "/a", "b")
  history.remove(day(3), "/b")
  expect history.follow("/a/x", day(1), day(each(3, 9)))?.whereabouts
    == :removed(Removal { at: day(3), last_path: "/b/x" })
}

test "a change that's dated after now hasn't happened yet" {
  var history = history_of(["/a"])
  history.remove(day(100_000), "/a")
  expect history.follow("/a", day(1), day(9))?.whereabouts == :lives_at("/a")
}

test "a path can be followed back in time" {
  var history = history_of(["/a"])
  history.rename(day(2), "/a", "b")
  expect history.follow("/b", day(2), day(1))?.whereabouts == :lives_at("/a")
  expect history.follow("/b", day(2), day(0))?.whereabouts == :not_yet_created
}
