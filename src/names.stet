// Compares the names in a list as they look, since a reader has to be able to tell them apart.
import json
import unicode
import ./file { Invalid }

// Returns a name with one space between its words, and without its case or any characters that
// don't show.
fn appearance(name: Str) -> Text {
  var visible = ""
  for c in name.chars {
    if not unicode.is_default_ignorable(c) { visible.push_char(c) }
  }

  unicode.name_key(unicode.words(visible).join(" "))
}

// Refuses an empty list, a name that can't be read, and two names that look the same.
pub fn check(kind: Str, names: [Str]) {
  if names.is_empty() { fail Invalid { message: "needs at least one {kind}" } }

  var seen = Set<Text>()
  for name in names {
    key = appearance(name)
    if key.is_empty() or name.chars.any(c => c.is_unsafe_to_print()) {
      fail Invalid { message: "the {kind} name {json.quote(name)} is blank or can't be printed" }
    }

    if seen.has(key) {
      fail Invalid { message: "more than one {kind} is named \"{name}\"" }
    }

    seen.add(key)
  }
}
