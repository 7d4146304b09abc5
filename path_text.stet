// Paths as text, such as "/Sales/EMEA".
//
// Careful: `is_name`, `parse` and `format` are used to read a history back. Editing that code can
// stop the build of every program that saves one, so read the top of restoring.stet first.

// A name can't be empty or hold a slash, or two items could have paths that read the same.
pub fn is_name(text: Str) -> Bool {
  claim result == are_names([text])

  not text.is_empty() and not text.has('/')
}

// The same test for a proof's strings, which may be longer than any that code can hold.
pub spec fn are_names(texts: [Text]) -> Bool {
  every text in texts { text.size > 0 and not text.bytes.has('/') }
}

// Reads a path that a caller gave in a question or a change. A blank one names nothing.
pub fn parse_given(path: Str) -> List<Text>? {
  if path.is_empty() { none } else { parse(path) }
}

// Returns a path's names, from the root down. Spare slashes don't matter. A blank path reads as the
// root's, as it has to in a saved event.
pub fn parse(path: Str) -> List<Text> {
  claim result.map(name => name.bytes) == not_empty(path.bytes.parts('/'))

  var names = List<Text>()
  for name in path.split('/') {
    if not name.is_empty() { names.push(name) }
  }

  names
}

pub fn format(names: [Text]) -> Text {
  claim result.bytes == ['/'] + names.map(name => name.bytes).join("/")

  // So different lists of names never give the same text.
  claim if are_names(names) { parse(result) == names } by {
    join_splits(names.map(name => name.bytes))
  }

  "/" + names.join("/")
}

spec fn not_empty(parts: [[u8]]) -> [[u8]] { parts.filter(part => part.size > 0) }

proof fn join_splits(parts: [[u8]]) {
  require every part in parts { part.size > 0 and not part.has('/') }
  claim not_empty(parts.join("/").parts('/')) == parts
  decreases parts.size

  if parts.size > 1 { join_splits(parts[..parts.size - 1]) }
}
