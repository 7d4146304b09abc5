// The events in date order, and the tree that they make.
//
// Careful: all but the undoing is used to save a history or read it back. Editing that code can
// stop the build of every program that saves one, so read the top of restoring.stet first.

import ./events { Event, Reason, Step }
import ./meaning { allows, fits_paths, is_new, is_possible, shows }
import ./tree { Tree }

pub type Journal { pub readonly tree: Tree, pub readonly log: List<Step> }
  // Each event was possible when it happened, none of its paths named another item then, and no two
  // creations have the same id.
  claim is_possible(events_of(@log))
  // At every moment, each item is where the events up to then leave it.
  claim shows(@tree, events_of(@log))
  claim can_be_undone(@log)

Journal is Equal

pub fn Journal.new() -> Journal {
  claim result.log.is_empty()

  Journal { tree: Tree.new(), log: [] }
}

pub spec fn events_of(log: [Step]) -> [Event] { log.map(step => step.event) }

pub fn Journal.events(self) -> List<Event> {
  claim result == events_of(@log)

  @log.map(step => step.event)
}

// Adds an event after all the others.
pub fn Journal.append(edit self, event: Event) fails Reason {
  proved require is_new(events_of(@log), event) and fits_paths(events_of(@log), event)

  claim succeeds == allows(events_of(old @log), event)
  claim if succeeds { events_of(@log) == events_of(old @log) + [event] } else { @log == old @log }
  claim every at: Moment { at >= event.at or @tree.agrees_with(old @tree, at) }

  @log.push(events.apply(edit @tree, event, proof_only(events_of(@log))))
  proof meaning.shows_applied(old @tree, @tree, events_of(old @log), event)
}

// Undoes all but the first `count` events, and returns those in date order.
pub fn Journal.rewind_to(edit self, count: Size) -> List<Event> {
  claim @log == (old @log)[..count] and result == events_of((old @log)[count..])
  claim every at: Moment {
    if result.all(event => at < event.at) { @tree.agrees_with(old @tree, at) }
  }

  undone = @log[count..].map(step => step.event)
  while @log.size > count { @undo_last() }

  undone
}

fn Journal.undo_last(edit self) {
  require not @log.is_empty()

  claim @log == (old @log)[..old @log.size - 1]
  claim every at: Moment {
    at >= (old @log)[@log.size].event.at or @tree.agrees_with(old @tree, at)
  }

  step = @log.pop() else panic("it isn't empty")
  proof meaning.can_undo(@tree, events_of(old @log), events_of(@log), step.event)
  events.undo(edit @tree, step)
  proof meaning.shows_undone(old @tree, @tree, events_of(@log), step.event)
}

// Whether each step holds the place that its item really had before it.
spec fn can_be_undone(log: [Step]) -> Bool {
  last = log.last() else return true
  earlier = log[..log.size - 1]
  can_be_undone(earlier) and last.before == meaning.place(events_of(earlier), last.event.item)
}
