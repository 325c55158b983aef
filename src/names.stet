// Which names are allowed for people, shores and creatures. Others read them in sentences, as in
// the diary. share/numbering.stet makes them differ.
import calls
import unicode

pub spec fn all_differ(by_id: Map<Text, Text>) -> Bool {
  every id, name in by_id {
    every other_id, other in by_id {
      id == other_id or unicode.name_key(name) != unicode.name_key(other)
    }
  }
}

pub fn are_distinct(by_id: Map<Text, Text>) -> Bool {
  claim result == all_differ(by_id)

  var seen = Set<Text>()
  for _, name in by_id {
    invariant every key: Text {
      seen.has(key) == any id, done in by_id { not _rest.has(id) and unicode.name_key(done) == key }
    }

    invariant every id, done in by_id {
      every other_id, other in by_id {
        _rest.has(id)
          or _rest.has(other_id)
          or id == other_id
          or unicode.name_key(done) != unicode.name_key(other)
      }
    }

    if not seen.add(unicode.name_key(name)) { return false }
  }

  true
}

// This can't be a `where` on their types, since names that are already saved have to stay valid.
pub fn check_readable(name: Str, field: Str) {
  if not is_readable(name) {
    fail calls.invalid(
      "Enter a name that others can read, with no hidden characters.",
      field: field,
    )
  }
}

fn is_readable(name: Str) -> Bool {
  var is_seen = false
  for char in name.chars {
    if steers_text(char) { return false }
    if leaves_a_mark(char) { is_seen = true }
  }

  is_seen
}

// Line breaks, other controls, and the characters that set the direction of whatever follows.
fn steers_text(char: Char) -> Bool {
  unicode.category(char) is :control | :line_separator | :paragraph_separator
    or char is '\u{202a}'..='\u{202e}' | '\u{2066}'..='\u{2069}'
}

const blank_braille = '\u{2800}'

fn leaves_a_mark(char: Char) -> Bool {
  (unicode.is_letter(char) or unicode.is_digit(char) or unicode.is_punctuation_or_symbol(char))
    and not unicode.is_default_ignorable(char)
    and char != blank_braille
}
