// Records the creations, renames, moves and removals in a hierarchy, such as folders or
// departments, so that any path can be resolved as of any moment and followed to where that item
// lives now.
//
// A change takes effect at its own moment. Changes with the same moment apply in the order they
// were recorded, and a query sees only the outcome of them all.

pub module

// Careful: `History`, `Refusal`, `from_events` and `events` are used to save a history and read it
// back. Editing that code can stop the build of every program that saves one, so read the top of
// restoring.stet first.

part correcting, given_paths, merging, replaying, restoring, retiring
part definitions/correcting, definitions/recording, definitions/restoring
part proofs/correcting, proofs/following, proofs/recording, proofs/restoring, proofs/retiring

import bytes { Bytes }
import json { Json }
import ./descendants
import ./events
import ./holders
import ./journal { Journal, events_of }
import ./lifetime
import ./meaning {
  allows, creates, fits_paths, has_ids_to, has_paths, is_creation, is_mark, is_new, is_orderly,
  is_possible, matches, named, names_no_other, parent_given, through,
}
import ./path_text
import ./period { are_apart }
import ./spans
import ./tree { Tree }

// Stands for one item for good, whatever happens to its path. Use it only with the history that it
// came from.
pub type Id = tree.Id

pub type Period = period.Period
pub type Descendant = descendants.Descendant
pub type Event = events.Event
pub type Effect = events.Effect
pub type Place = tree.Place
pub type Reason = events.Reason

// The item whose path is "/". It always exists.
pub const root: Id = tree.root

// Something that happened to the item at `path`. Its paths are read as they stood just before it.
pub data Change { at: Moment, path: Text, action: Action }

// `rename` holds the new name, and `move` holds the path of the new parent.
pub type Action = create | rename(Text) | move(Text) | remove

// One part of a correction. It names a recorded change by its event, as `events` lists it. Of
// several that are alike, it means the last that no earlier step named.
pub type Step = add(Change) | withdraw(Event) | replace(Event, Change)

// What a correction does with a recorded change when a path that was given for it would name
// another item. `go_by_paths` gives the change to that item. `keep_items` leaves it with its own,
// and it then counts as given with that one's real path.
pub type OnReuse = refuse | go_by_paths | keep_items

// `items` has the item of each step. `settled` has the changes that had a reused path, in order, as
// they were listed before the correction.
pub data Corrected { items: List<Id>, settled: List<Event> }

// What couldn't be done, and why. The history is left as it was.
pub data Refusal { subject: Subject, reason: Reason }

// `event` is one that was recorded before. Either a backdated change or a correction would make it
// impossible or put another item at one of its paths, or it was given to `from_events` or in a
// step.
pub type Subject = change(Change) | event(Event)

Refusal is Shown {
  fn text(self) -> Text {
    match @subject {
      :change(change) => {
        "can't {verb(change.action)} {change.path} at {change.at}: {@reason.message}"
      }
      :event(event) if @reason is :no_such_change => {
        "can't correct the event for item {Int(event.item)} at {event.at}: {@reason.message}"
      }
      :event(event) => {
        "the event recorded for item {Int(event.item)} at {event.at} can't stand: {@reason.message}"
      }
    }
  }
}

table verb(action: Action) -> Str {
  :create    => "create"
  :rename(_) => "rename"
  :move(_)   => "move"
  :remove    => "remove"
}

// A path that an item had, and when.
pub data Span { path: Text, period: Period }

// What has become of an item.
pub type Whereabouts = lives_at(Text) | removed(Removal) | not_yet_created

pub data Removal { at: Moment, last_path: Text }

pub data Followed { item: Id, whereabouts: Whereabouts }

// An item that had a path, when it had it, and what has become of it. The periods are oldest first,
// never touch, and are cut to the period that was asked about.
pub data Holder { item: Id, periods: List<Period>, whereabouts: Whereabouts }

pub type History { journal: Journal, created_count: Size }
  // The ids that have been given out run from 1 to `created_count`, so the next one is new. Any of
  // them that has no creation is retired.
  claim has_ids_to(events_of(@journal.log), @created_count)
  // No event is without its paths, so Journal's claim about them leaves none out.
  claim every event in events_of(@journal.log) { has_paths(event) }

History is Equal

// A history is saved as its events, and each is checked again when it's read.
pub History is Json, Bytes { is_saved = true }

pub History is StandIn {
  fn stand_in(self) -> List<Event> { @events() }

  rejection = "must be events that could have happened"

  fn from_stand_in(take saved: List<Event>) -> History? {
    History.from_events(saved) catch _ { none }
  }
}

pub fn History.new() -> History {
  claim result.journal.log.is_empty()

  History { journal: Journal.new(), created_count: 0 }
}

// Rebuilds a history from what `events` returned, with the same ids. An event that lacks its paths
// counts as given with those that its items have just before it.
pub fn History.from_events(saved: [Event]) -> History fails Refusal {
  spec changes = changes_in(saved)
  spec marks = marks_in(saved)
  spec by_date = changes.sorted_by(event => event.at)
  spec id_count = changes.count(is_creation) + marks.size

  claim succeeds == (is_possible(by_date) and share_ids(by_date, marks, id_count))
  claim if succeeds {
    are_filled_in(events_of(result.journal.log), by_date) and result.created_count == id_count
  }

  claim if is_possible(changes) and share_ids(changes, marks, id_count) {
    succeeds and are_filled_in(events_of(result.journal.log), changes)
  }

  retired = saved.filter(event => event.effect is :retired)
  prove retired == marks
  var sorted = saved.filter(event => event.effect is not :retired)
  prove sorted == changes
  created_count = sorted.count(event => event.effect is :created(_)) + retired.size
  prove created_count == id_count
  sorted.sort_by(event => event.at)
  proof stable_sorts_agree(sorted, by_date, changes, (a, b) => a.at < b.at)
  prove if is_orderly(changes) { sorted == changes }
  var rebuilt = Journal.new(), used = ids_of(retired, created_count)
  for done, event in sorted {
    invariant are_filled_in(events_of(rebuilt.log), sorted[..done]) and is_possible(sorted[..done])
    invariant every filled in events_of(rebuilt.log) { has_paths(filled) }
    invariant share_ids(sorted[..done], marks, created_count)
    invariant every item: Id {
      used.has(item) == (creates(sorted[..done], item) or is_marked(marks, item))
    }

    prove sorted[..done + 1][..done] == sorted[..done]
    proof meaning.starts_possible(sorted[..done + 1], sorted)
    if event.effect is :created(_) { use_id(edit used, event, created_count) }
    proof judged_alike(rebuilt, sorted[..done], event)
    restore(edit rebuilt, event) catch reason { fail Refusal { subject: :event(event), reason } }
  }

  History { journal: rebuilt, created_count }
}

// Creates an item, whose parent has to exist. It's a new item even if its path has been used
// before.
pub fn History.create(edit self, at: Moment, path: Str) -> Id fails Refusal {
  spec change = Change { at, path, action: :create }

  claim @follows_from(old self, change, succeeds)
  claim if succeeds {
    takes_effect(old @journal.tree, @journal.tree, change, result)
      and (old self).has_never_had(result)
  }

  @record(Change { at, path, action: :create })
}

pub fn History.rename(edit self, at: Moment, path: Str, new_name: Str) fails Refusal {
  spec change = Change { at, path, action: :rename(new_name) }

  claim @follows_from(old self, change, succeeds)
  claim if succeeds {
    any item: Id { takes_effect(old @journal.tree, @journal.tree, change, item) }
  }

  _ = @record(Change { at, path, action: :rename(new_name) })
}

// Moves an item, with everything under it, into the item whose path is `new_parent`.
pub fn History.move(edit self, at: Moment, path: Str, new_parent: Str) fails Refusal {
  spec change = Change { at, path, action: :move(new_parent) }

  claim @follows_from(old self, change, succeeds)
  claim if succeeds {
    any item: Id { takes_effect(old @journal.tree, @journal.tree, change, item) }
  }

  _ = @record(Change { at, path, action: :move(new_parent) })
}

// Removes an item, and everything that's under it at that moment.
pub fn History.remove(edit self, at: Moment, path: Str) fails Refusal {
  spec change = Change { at, path, action: :remove }

  claim @follows_from(old self, change, succeeds)
  claim if succeeds {
    any item: Id { takes_effect(old @journal.tree, @journal.tree, change, item) }
  }

  _ = @record(Change { at, path, action: :remove })
}

// Records a change, and returns the item that it was made to. If it's backdated, every later change
// is checked again, so use `record_all` for many that are out of order.
pub fn History.record(edit self, change: Change) -> Id fails Refusal {
  claim @follows_from(old self, change, succeeds)
  claim if succeeds {
    takes_effect(old @journal.tree, @journal.tree, change, result)
  }

  claim if succeeds and change.action is :create { (old self).has_never_had(result) }
  claim if has_blank_path(change) { fails }

  spec before = events_of(@journal.log)
  spec retired = @retired_count()
  prove in_order([change], date_order([change])) == [change]
  item = @record_all([change])[0]
  proof if added(before, retired, change) is some(event) {
    unfold is_subject(before, retired, [change], 0, item)
    change_takes_effect(old @journal, @journal, retired, change, event)
  }

  item
}

// Records all of these changes or none of them, and returns the item that each was made to. They
// may be in any order, and those with the same moment apply in the order given.
pub fn History.record_all(edit self, changes: [Change]) -> List<Id> fails Refusal {
  spec before = events_of(old @journal.log)
  spec retired = (old self).retired_count()
  spec order = date_order(changes)
  spec sorted = in_order(changes, order)

  // The changes are accepted exactly if they and all the old events are possible together. The
  // history then has just those events, and so by Journal's claims, just their effects.
  claim succeeds == can_record(before, retired, sorted)
  claim if succeeds { recorded(before, retired, sorted) == events_of(@journal.log) }
  claim if succeeds {
    result.size == changes.size
      and every n, position in order { is_subject(before, retired, sorted, n, result[position]) }
  }

  // A reused name never joins two items' histories: each creation gets an id that no item has had.
  claim every i, change in changes {
    if succeeds and change.action is :create {
      (old self).has_never_had(result[i]) and every j in 0..i {
        not (changes[j].action is :create and result[j] == result[i])
      }
    }
  }

  // No change that's given a blank path is accepted.
  claim if succeeds {
    every change in changes { not has_blank_path(change) }
  }

  // No id is retired, and none that was comes back.
  claim @retired_count() == retired and @created_count >= old @created_count

  // Each change is stored once, however many items it affects.
  claim @journal.log.size == old @journal.log.size + if succeeds { changes.size } else { 0 }

  // Every path from before the changes means what it did.
  claim every item: Id, names: List<Text>, at: Moment {
    if succeeds and changes.all(change => at < change.at) {
      @journal.tree.has_path(item, names, at) == (old @journal.tree).has_path(item, names, at)
    }
  }

  // A refusal leaves the history as it was.
  claim if fails { @is_same_as(old self) } by {
    meaning.same_places(@journal.tree, old @journal.tree, before)
  }

  proof unused_ids(self)
  first = changes.min_by(change => change.at) else return []
  prove first == sorted[0]
  proof first_decides(before, retired, sorted, Id(@created_count + 1))
  check_backdated(@journal, @created_count, first)
  kept = (@journal.log.find_last_where(step => step.event.at <= first.at) else -1) + 1
  rewrite(edit @journal, edit @created_count, kept, (journal, created_count, later) => {
    prove before == events_of(journal.log) + later
    merge(edit journal, edit created_count, changes, later)
  })
}

// Carries out all of these steps or none of them. Only the outcome has to be possible, and the
// paths of the new changes are read in it.
pub fn History.correct(edit self, steps: [Step], on_reuse: OnReuse = :refuse) -> Corrected
    fails Refusal {
  spec before = events_of(old @journal.log)

  // Nothing is withdrawn unasked. What stands keeps its date, and its id if it's a creation. It
  // keeps its item and its parent too, unless the correction goes by paths.
  claim every event in before {
    if succeeds and not is_named(steps, event) {
      any standing in events_of(@journal.log) { stands_as(event, standing, on_reuse) }
    }
  }

  // An id never passes to another item. One that was given out before has a creation afterwards
  // exactly if it had one that stands, or that a creation replaces. So a retired one stays retired.
  claim @created_count >= old @created_count
  claim every item: Id {
    if succeeds and Int(item) <= old @created_count {
      creates(events_of(@journal.log), item) == keeps_id(before, steps, item)
    }
  }

  // A creation that replaces a creation gets its id, and any other gets one that no item has had.
  claim if succeeds {
    result.items.size == steps.size
      and every n, step in steps { has_right_id(step, result.items[n], old @created_count) }
  }

  // No change that's given a blank path is accepted.
  claim every step in steps {
    if succeeds and step.new_change() is some(change) { not has_blank_path(change) }
  }

  // Every path from before the earliest moment that it touches means what it did.
  claim every item: Id, names: List<Text>, at: Moment {
    if succeeds and is_untouched(steps, at) {
      @journal.tree.has_path(item, names, at) == (old @journal.tree).has_path(item, names, at)
    }
  }

  // A refusal leaves the history as it was.
  claim if fails { @is_same_as(old self) } by {
    meaning.same_places(@journal.tree, old @journal.tree, before)
  }

  // If it only adds, its first change is judged by the history as it stands, like a batch's.
  if steps.all(step => step is :add(_))
      and steps.filter_map(step => step.new_change()).min_by(change => change.at) is some(first) {
    check_backdated(@journal, @created_count, first)
  }

  positions = find_named(@journal, steps)
  kept = count_untouched(@journal, steps, positions)
  rewrite(edit @journal, edit @created_count, kept, (journal, created_count, later) => {
    prove before == events_of(journal.log) + later
    entries = plan(later, kept, steps, positions)
    replay(edit journal, edit created_count, entries, steps, on_reuse)
  })
}

// Returns what has been recorded, in date order, with one event for each change. A mark for each
// retired id comes before them.
pub fn History.events(self) -> List<Event> {
  spec changes = changes_in(result)

  claim changes == events_of(@journal.log) and result == marks_in(result) + changes

  // They could have happened, and no two creations have the same id.
  claim is_possible(changes) and is_orderly(changes)

  // Each id that has been given out has either a creation or a mark.
  claim share_ids(changes, marks_in(result), @created_count)
    and changes.count(is_creation) + marks_in(result).size == @created_count

  // No path that was given for a change names another item just before that change.
  claim every i, event in changes { has_paths(event) and fits_paths(changes[..i], event) } by {
    meaning.starts_possible(changes[..i + 1], changes)
  }

  recorded_events = @journal.events()
  proof ids_add_up(recorded_events, @created_count)
  marks = marks_for(recorded_events, @created_count)
  proof splits_again(marks, recorded_events)
  if marks.is_empty() { recorded_events } else { marks + recorded_events }
}

// Returns the item that a path named at that moment.
pub fn History.resolve(self, path: Str, at: Moment) -> Id? {
  claim every item: Id {
    (not path.is_empty() and @journal.tree.has_path(item, path_text.parse(path), at))
      == (result == item)
  }

  // A blank path never names an item. The claims on following a path rest on this call.
  claim if path.is_empty() { result is none }

  @journal.tree.resolve(try path_text.parse_given(path), at)
}

// Returns the path that an item had at that moment, or none if it didn't exist then.
pub fn History.path_at(self, item: Id, at: Moment) -> Text? {
  claim (result is none) == every names: List<Text> { not @journal.tree.has_path(item, names, at) }
  claim every names: List<Text> {
    if @journal.tree.has_path(item, names, at) { result == path_text.format(names) }
  }

  // An item has a path from its creation to its removal, and never again.
  claim (result is not none) == @lives(item, at)

  // The path leads back to this item, so it's never reported for another.
  claim if result is some(path) { @resolve(path, at) == item }

  proof meaning.lifetime_shown(@journal.tree, events_of(@journal.log), item)
  names = try @journal.tree.locate(item, at).names
  path_text.format(names)
}

// Finds the item that a path named at `cited`, and says where it is at `now`, which may be earlier.
// Returns none if the path named nothing.
pub fn History.follow(self, path: Str, cited: Moment, now: Moment) -> Followed? {
  // It never jumps to another item that has taken the path since.
  claim result?.item == @resolve(path, cited)
  claim if result is some(found) {
    if found.whereabouts is :lives_at(current) {
      @path_at(found.item, now) == current
    } else {
      @path_at(found.item, now) is none
    }
  }

  // An item that has no path is reported as not yet created, or with its real removal.
  claim if result is some(found) { @has_become(found.item, found.whereabouts, now) }

  item = try @resolve(path, cited)
  proof {
    meaning.lifetime_shown(@journal.tree, events_of(@journal.log), item)
    tree.prefix_reaches(@journal.tree, item, path_text.parse(path), root, [], cited)
  }

  Followed { item, whereabouts: @whereabouts(item, cited, now) }
}

// Finds each item that a path named at some moment of the period, and says where it is at `now`.
// There are several if the path was reused, in the order that they first had it in the period.
pub fn History.follow_during(self, path: Str, period: Period, now: Moment) -> List<Holder> {
  // It finds every use of the path in the period, however brief, and nothing else.
  claim every item: Id, at: Moment {
    result.any(holder => holder.item == item and holder.periods.any(held => held.has(at)))
      == (period.has(at) and @resolve(path, at) == item)
  }

  // This follows from the claim above, but it takes an importer a long search to see it.
  claim every at: Moment {
    if period.has(at) and @resolve(path, at) is not none { not result.is_empty() }
  } by {
    if period.has(at) and @resolve(path, at) is some(item) {
      prove result.any(holder => holder.item == item and holder.periods.any(held => held.has(at)))
    }
  }

  // An item's periods are in order and don't touch. Items come once each, by their first periods.
  claim every holder in result { holder.periods.size > 0 and are_apart(holder.periods) }

  claim every j in 0..result.size {
    every i in 0..j {
      result[i].item != result[j].item and result[i].periods[0].from < result[j].periods[0].from
    }
  }

  // Each has its path at `now`, or is rightly reported as not yet created or as removed.
  claim every holder in result { @has_become(holder.item, holder.whereabouts, now) }

  // It says the same of an item as following the path from any moment when the item had it.
  claim every holder in result {
    every cited: Moment {
      if holder.periods.any(held => held.has(cited)) {
        @follow(path, cited, now) == Followed { item: holder.item, whereabouts: holder.whereabouts }
      }
    }
  } by {
    if @follow(path, cited, now) is some(followed) and followed.item == holder.item {
      one_answer(self, holder.item, holder.whereabouts, followed.whereabouts, now)
    }
  }

  names = path_text.parse_given(path) else return []
  found = holders.of(@journal.tree, names, period)
  prove every item, periods in found { @lives(item, periods[0].from) } by {
    prove holders.holds(found, item, periods[0].from)
    meaning.lifetime_shown(@journal.tree, events_of(@journal.log), item)
    tree.prefix_reaches(@journal.tree, item, names, root, [], periods[0].from)
  }

  found.map((item, periods) => {
    Holder { item, periods, whereabouts: @whereabouts(item, periods[0].from, now) }
  })
}

// Returns every path that an item has had, oldest first. Each span starts where the last one ends,
// and has a different path from it.
pub fn History.paths(self, item: Id) -> List<Span> {
  claim every i in 1..result.size { result[i - 1].period.until == result[i].period.from }

  // The spans cover the time from the item's creation to its removal, and no other.
  claim every at: Moment { result.any(span => span.period.has(at)) == @lives(item, at) }

  // No moment is in two spans.
  claim every j in 0..result.size {
    every i in 0..j {
      every at: Moment { not (result[i].period.has(at) and result[j].period.has(at)) }
    }
  }

  // A span's path is right at every moment of the span, and no path is left out.
  claim every span in result {
    every at: Moment {
      if span.period.has(at) { @path_at(item, at) == span.path }
    }
  }

  claim every at: Moment {
    if @path_at(item, at) is not none { result.any(span => span.period.has(at)) }
  }

  @spans_of(item).map(span => Span { path: path_text.format(span.names), period: span.period })
}

// Returns the time from an item's creation to its removal, or none if it never existed.
pub fn History.lifetime(self, item: Id) -> Period? {
  claim every at: Moment {
    (result is some(period) and period.has(at)) == @lives(item, at)
  }

  proof meaning.lifetime_shown(@journal.tree, events_of(@journal.log), item)
  lifetime.of(@journal.tree, item)
}

// Returns everything that was under `ancestor`, at any depth, at some moment of the period. It
// follows the ancestor through its own renames and moves. Items are in the order of their ids.
pub fn History.under(self, ancestor: Id, period: Period) -> List<Descendant> {
  // It finds everything that was there during the period, and nothing else.
  claim every item: Id, at: Moment {
    descendants.reports(result, item, at)
      == (period.has(at)
        and @lives(ancestor, at)
        and descendants.is_under(@journal.tree, item, ancestor, at))
  }

  // The same in terms of paths. It never reports an item for a moment when that didn't exist.
  claim every item: Id, at: Moment, names: List<Text>, top: List<Text> {
    if @journal.tree.has_path(item, names, at) and @journal.tree.has_path(ancestor, top, at) {
      descendants.reports(result, item, at)
        == (period.has(at) and top.is_prefix_of(names) and top != names)
    }
  } by {
    tree.prefix_reaches(@journal.tree, item, names, ancestor, top, at)
    tree.prefix_reaches(@journal.tree, ancestor, top, item, names, at)
    tree.prefix_reaches(@journal.tree, ancestor, top, root, [], at)
    if names == top { tree.one_item(@journal.tree, item, ancestor, names, at) }
  }

  claim every item: Id, at: Moment {
    if descendants.reports(result, item, at) { @lives(item, at) }
  } by {
    meaning.lives_under(@journal.tree, events_of(@journal.log), item, ancestor, at)
  }

  claim descendants.is_tidy(result)

  proof {
    meaning.no_cycles_shown(@journal.tree, events_of(@journal.log))
    meaning.lifetime_shown(@journal.tree, events_of(@journal.log), ancestor)
  }

  while_alive = (@lifetime(ancestor) else return []).overlap(period) else return []
  descendants.of(@journal.tree, ancestor, while_alive)
}

// Whether a moment is between the dates of the item's creation and its removal, going by the
// events.
spec fn History.lives(self, item: Id, at: Moment) -> Bool {
  meaning.lives(events_of(@journal.log), item, at)
}

fn History.spans_of(self, item: Id) -> List<spans.Span> {
  claim every at: Moment { result.any(span => span.period.has(at)) == @lives(item, at) }

  proof meaning.lifetime_shown(@journal.tree, events_of(@journal.log), item)
  spans.of(@journal.tree, item)
}

// Says what has become of an item that existed at `seen`.
fn History.whereabouts(self, item: Id, seen: Moment, now: Moment) -> Whereabouts {
  // This isn't a `proved require`, which an importer can't prove again inside a closure.
  claim if @lives(item, seen) { @has_become(item, result, now) }

  if @path_at(item, now) is some(current) {
    :lives_at(current)
  } else if now < seen {
    :not_yet_created
  } else {
    :removed(@removal(item) else panic("an item that has lost its path was removed"))
  }
}

// Whether that's what has become of the item at `now`.
spec fn History.has_become(self, item: Id, whereabouts: Whereabouts, now: Moment) -> Bool {
  (whereabouts is :lives_at(_)) == @lives(item, now) and match whereabouts {
    :lives_at(current) => any names: List<Text> {
      @journal.tree.has_path(item, names, now) and path_text.format(names) == current
    }
    :not_yet_created => meaning.created_at(events_of(@journal.log), item) is some(at) and now < at
    :removed(removal) => period.earliest < removal.at <= now and @was_removed(item, removal)
  }
}

// Whether the item was removed at that date, and had that path a microsecond before.
spec fn History.was_removed(self, item: Id, removal: Removal) -> Bool {
  meaning.removed_at(events_of(@journal.log), item) == removal.at and every at: Moment {
    if at.micros() + 1 == removal.at.micros() {
      any names: List<Text> {
        @journal.tree.has_path(item, names, at) and path_text.format(names) == removal.last_path
      }
    }
  }
}

fn History.removal(self, item: Id) -> Removal? {
  claim if result is some(removal) { @was_removed(item, removal) }

  end = try (try @lifetime(item)).until
  last = period.last_before(end)
  Removal { at: end, last_path: path_text.format(try @journal.tree.locate(item, last).names) }
}
