// Backdated changes that put another item at a path that a later change was given.

import pathtime { Action, Change, History, Id, Refusal, Removal }
import ./helpers { day, history_of }

fn change(n: Int, path: Str, action: Action) -> Change { Change { at: day(n), path, action } }

// Expects a refusal that names the history's last event, and changes nothing.
fn expect_reuse(edit history: History, changes: [Change]) {
  before = history
  last = before.events().last() else panic("there's a later change")
  expect history.record_all(changes) fails Refusal { subject: :event(last), .. }
  expect history == before
}

test "a late log can't put a later creation in last year's folder" {
  var history = history_of(["/Finance", "/Finance/Current"])
  _ = history.create(day(4), "/Finance/Current/budget")
  expect_reuse(edit history, [
    change(2, "/Finance/Current", :rename("2026")),
    change(2, "/Finance/Current", :create),
  ])

  expect history.events().size == 3
  expect history.resolve("/Finance/Current/budget", day(5)) == Id(3)
  expect history.create(day(5), "/next") == Id(4)
}

test "the path of a removal still counts after its item is renamed" {
  var history = history_of(["/a"])
  history.remove(day(4), "/a")
  history.rename(day(2), "/a", "b")
  expect history.follow("/a", day(1), day(5))?.whereabouts
    == :removed(Removal { at: day(4), last_path: "/b" })

  expect_reuse(edit history, [change(3, "/a", :create)])
  expect history.create(day(4), "/a") == Id(2)
}
