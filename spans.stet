// Every path that an item has had.

import ./period { Period, earliest, is_before }
import ./tree { Id, Tree, root }

pub data Span { names: List<Text>, period: Period }

// Returns an item's paths, oldest first. It skips from each change of the item, or of one of its
// ancestors at the time, to the next.
pub fn of(tree: Tree, item: Id) -> List<Span> {
  proved require never_comes_back(tree, item)

  claim is_chain(result)
  claim every at: Moment {
    result.any(span => span.period.has(at)) == tree.reaches(item, root, at)
  }

  claim are_true(tree, item, result)
  claim every at: Moment, names: List<Text> {
    if tree.has_path(item, names, at) { result.any(span => span.period.has(at)) }
  }

  var found = List<Span>(), next: Moment? = earliest
  while next is some(from) {
    invariant is_chain(found)
    invariant are_true(tree, item, found)
    invariant every at: Moment, names: List<Text> {
      if is_before(at, next) and tree.has_path(item, names, at) {
        found.any(span => span.period.has(at))
      }
    }

    invariant every at: Moment {
      found.any(span => span.period.has(at))
        == (is_before(at, next) and tree.reaches(item, root, at))
    }

    invariant if found.last() is some(last) {
      tree.reaches(item, root, last.period.from)
        and is_before(last.period.from, next)
        and (last.period.until == next
          or (last.period.until is some(end)
            and is_before(end, next)
            and not tree.reaches(item, root, end)))
    }

    sighting = tree.locate(item, from)
    next = sighting.until
    if sighting.names is some(names) {
      extend(edit found, Span { names, period: Period { from, until: next } })
    }
  }

  found
}

// Adds a span, or lengthens the last one if the path is the same. That happens when an item goes to
// a new parent that has taken over the old one's path.
fn extend(edit spans: List<Span>, take span: Span) {
  proved require if spans.last() is some(last) { last.period.until == span.period.from }

  if edit spans.last() is some(last) and last.names == span.names {
    last.period.until = span.period.until
  } else {
    spans.push(span)
  }
}

// If the item exists at two moments, it does at every moment between them.
pub spec fn never_comes_back(tree: Tree, item: Id) -> Bool {
  every first: Moment, middle: Moment, last: Moment {
    if first <= middle <= last
        and tree.reaches(item, root, first)
        and tree.reaches(item, root, last) {
      tree.reaches(item, root, middle)
    }
  }
}

// Each span starts just as the one before it ends, and has a different path.
pub spec fn is_chain(spans: [Span]) -> Bool {
  every i in 1..spans.size {
    spans[i - 1].period.until == spans[i].period.from and spans[i - 1].names != spans[i].names
  }
}

// The item had each span's path at every moment of the span.
pub spec fn are_true(tree: Tree, item: Id, spans: [Span]) -> Bool {
  every span in spans {
    every at: Moment {
      if span.period.has(at) { tree.has_path(item, span.names, at) }
    }
  }
}
