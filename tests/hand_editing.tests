// Lists of events that are edited by hand, and then read back with `from_events`.

import pathtime { Change, Event, History, Id, Period, Place, Refusal, Removal }
import ./helpers { day, history_of, item_at }

// Adds the events of a late log that renames /Finance/Current and creates it again on day 2. Also
// returns the id of the new folder.
fn with_late_log(history: History) -> (List<Event>, Id) {
  expect (copy history).record_all([
    Change { at: day(2), path: "/Finance/Current", action: :rename("2026") },
    Change { at: day(2), path: "/Finance/Current", action: :create },
  ]) fails Refusal { reason: :path_reused, .. }

  events = history.events()
  new_folder = Id(events.count(event => event.effect is :created(_)) + 1)
  place = Place { parent: item_at(history, "/Finance"), name: "Current" }
  late = [
    Event { at: day(2), item: item_at(history, "/Finance/Current"), effect: :renamed("2026") },
    Event { at: day(2), item: new_folder, effect: :created(place) },
  ]

  (events + late, new_folder)
}

// Returns the position of the event that `from_events` refuses for its path.
fn refused(events: [Event]) -> Int {
  _ = History.from_events(events) catch refusal {
    :event(event) = refusal.subject else panic("only events were given")
    expect refusal.reason == :path_reused
    return events.find(event) else panic("it's one of them")
  }

  panic("nothing was refused")
}

test "each later creation can go to whichever folder was meant, and keeps its id" {
  var history = history_of(["/Finance", "/Finance/Current"])
  budget = history.create(day(4), "/Finance/Current/budget")
  draft = history.create(day(5), "/Finance/Current/budget/draft")
  accounts = history.create(day(6), "/Finance/Current/accounts")
  (listed, new_folder) = with_late_log(history)
  var events = listed

  // The budget was meant for the new folder, and the accounts for the old one.
  first = refused(events)
  events[first].effect = :created(Place { parent: new_folder, name: "budget" })
  second = refused(events)
  events[second].parent_path = none
  history = History.from_events(events)

  expect history.path_at(budget, day(7)) == "/Finance/Current/budget"
  expect history.path_at(draft, day(7)) == "/Finance/Current/budget/draft"
  expect history.path_at(accounts, day(7)) == "/Finance/2026/accounts"
  expect history.under(new_folder, Period.always()).map(one => one.item) == [budget, draft]

  // The accounts now count as given in /Finance/2026, so that path can't be reused in turn.
  expect history.record_all([
    Change { at: day(3), path: "/Finance/2026", action: :rename("old") },
    Change { at: day(3), path: "/Finance/2026", action: :create },
  ]) fails Refusal { reason: :path_reused, .. }
}

test "a later removal can go to whichever folder was meant" {
  var history = history_of(["/Finance", "/Finance/Current"])
  history.remove(day(4), "/Finance/Current")
  (listed, new_folder) = with_late_log(history)
  var events = listed

  position = refused(events)
  meant_new = each(true, false)
  if meant_new { events[position].item = new_folder } else { events[position].item_path = none }
  history = History.from_events(events)

  (gone, kept) = if meant_new {
    ("/Finance/Current", "/Finance/2026")
  } else {
    ("/Finance/2026", "/Finance/Current")
  }

  expect history.follow(gone, day(3), day(5))?.whereabouts
    == :removed(Removal { at: day(4), last_path: gone })
  expect history.follow(kept, day(3), day(5))?.whereabouts == :lives_at(kept)
}
