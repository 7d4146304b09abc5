// Fits a batch of changes among the events that were recorded before.

part of pathtime

// Returns the positions of the changes, by date and then in the order given.
fn date_order(changes: [Change]) -> List<Int> {
  claim result.size == changes.size
  claim every position in result { 0 <= position < changes.size }
  claim every position in 0..changes.size { result.has(position) }
  claim every j in 0..result.size {
    every i in 0..j {
      changes[result[i]].at < changes[result[j]].at
        or (changes[result[i]].at == changes[result[j]].at and result[i] < result[j])
    }
  }

  List.filled_by(changes.size, i => i).sorted_by(i => changes[i].at)
}

// Applies new changes and the events that were undone for them, in date order. An old event comes
// before a new change with the same moment. replaying.stet says why this isn't a case of `replay`.
fn merge(
  edit journal: Journal,
  edit created_count: Size,
  changes: [Change],
  later: [Event],
) -> List<Id> fails Refusal {
  spec before = events_of(old journal.log) + later
  spec retired = old created_count - before.count(is_creation)
  spec sorted = in_order(changes, date_order(changes))

  proved require is_orderly(later)
    and every event in later { is_new(events_of(journal.log), event) }
  proved require every change in changes {
    every event in events_of(journal.log) { event.at <= change.at }
  }

  proved require has_ids_to(events_of(journal.log), created_count)
    and has_ids_to(later, created_count)

  claim succeeds == can_record(before, retired, sorted)
  claim if succeeds { recorded(before, retired, sorted) == events_of(journal.log) }
  claim if succeeds {
    result.size == changes.size and every n, position in date_order(changes) {
      is_subject(before, retired, sorted, n, result[position])
    }
  }

  claim every i, change in changes {
    if succeeds and change.action is :create {
      Int(result[i]) > old created_count and every j in 0..i {
        not (changes[j].action is :create and result[j] == result[i])
      }
    }
  }

  claim if succeeds {
    every change in changes { not has_blank_path(change) }
  }

  claim events_of(old journal.log).is_prefix_of(events_of(journal.log))
  claim if succeeds {
    journal.log.size == old journal.log.size + changes.size + later.size
      and has_ids_to(events_of(journal.log), created_count)
      and created_count >= old created_count
      and created_count == events_of(journal.log).count(is_creation) + retired
  }

  claim every at: Moment {
    if changes.all(change => at < change.at) and later.all(event => at < event.at) {
      journal.tree.agrees_with(old journal.tree, at)
    }
  }

  var items = List.filled(changes.size, root), redone = 0
  order = date_order(changes)
  for done, position in order {
    invariant 0 <= redone <= later.size and journal.log.size == old journal.log.size + done + redone
    invariant every n in 0..done {
      if changes[order[n]].action is :create {
        old created_count < Int(items[order[n]]) <= created_count and every m in 0..n {
          not (changes[order[m]].action is :create and items[order[m]] == items[order[n]])
        }
      }
    }

    invariant recorded(before, retired, sorted[..done]) == events_of(journal.log) + later[redone..]
    invariant events_of(old journal.log).is_prefix_of(events_of(journal.log))
    invariant every j in redone..later.size { is_new(events_of(journal.log), later[j]) }
    invariant created_count
      == events_of(journal.log).count(is_creation) + later[redone..].count(is_creation) + retired

    change = changes[position]
    due = redone + later[redone..].partition_point(event => event.at <= change.at)
    spec past = events_of(journal.log) + later[redone..due]
    proof if not is_possible(past) { stays_wrong(before, retired, sorted, done, past) }
    reapply_all(edit journal, later[redone..due])
    redone = due
    proof goes_between(before, retired, sorted, done, past, later[due..], Id(created_count + 1))
    spec made = event_meant(past, change, Id(created_count + 1))
    proof if made is some(event) {
      if not allows(past, event) {
        stays_wrong(before, retired, sorted, done + 1, past + [event])
      }
    } else {
      stays_wrong(before, retired, sorted, done + 1, [])
    }

    items[position] = append(edit journal, edit created_count, change)
  }

  reapply_all(edit journal, later[redone..])
  items
}
