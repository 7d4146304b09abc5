// Paths as text, such as "/Sales/EMEA".

// A name can't be empty or hold a slash, or two items could have paths that read the same.
pub fn is_name(text: Str) -> Bool { not text.is_empty() and not text.has('/') }

// Returns a path's names, from the root down. Spare slashes don't matter.
pub fn parse(path: Str) -> List<Text> {
  var names = List<Text>()
  for name in path.split('/') {
    if not name.is_empty() { names.push(name) }
  }

  names
}

pub fn format(names: [Text]) -> Text { "/" + names.join("/") }
