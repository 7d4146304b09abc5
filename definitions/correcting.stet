// What a correction has to leave alone, for the claims on `correct`. None of it is ever run.

part of pathtime

// Whether a step names this event, or one that's just like it.
spec fn is_named(steps: [Step], event: Event) -> Bool {
  any step in steps { step.old_event() == event }
}

// Whether a moment comes before every event that the steps name, and every change that they add.
spec fn is_untouched(steps: [Step], at: Moment) -> Bool {
  every step in steps {
    match step {
      :add(change) => at < change.at
      :withdraw(event) => at < event.at
      :replace(event, change) => at < event.at and at < change.at
    }
  }
}

// Whether `standing` is what a correction may make of an event that no step names.
spec fn stands_as(event: Event, standing: Event, on_reuse: OnReuse) -> Bool {
  match on_reuse {
    :refuse => standing == event
    :keep_items => is_same_change(standing, event)
    :go_by_paths => standing.at == event.at and match event.effect {
      :created(place) => standing.item == event.item
        and standing.effect is :created(new_place)
        and new_place.name == place.name
      :moved(_) => standing.effect is :moved(_)
      else => standing.effect == event.effect
    }
  }
}

// Whether the item has a creation that no step names, or that a step replaces with a creation.
spec fn keeps_id(events: [Event], steps: [Step], item: Id) -> Bool {
  (any event in events {
    is_creation(event) and event.item == item and not is_named(steps, event)
  })
    or any step in steps {
      step is :replace(event, change)
        and is_creation(event)
        and change.action is :create
        and event.item == item
    }
}

// Whether a step that creates an item may give it this id, when `id_count` have been given out.
spec fn has_right_id(step: Step, item: Id, id_count: Int) -> Bool {
  match step {
    :replace(event, change) if change.action is :create and is_creation(event) => item == event.item
    :add(change) | :replace(_, change) if change.action is :create => Int(item) > id_count
    else => true
  }
}
