// The names of people, shores and creatures. Others read them in sentences, as in the diary.
import calls
import unicode
import ../share/design { ShoreName }

const max_shore_name = 40  // characters, as in `ShoreName`

// What someone goes by among these others, whose names are under their ids.
pub fn unused(own: Str, others: Map<Text, Text>) -> Text {
  claim every _, other in others { unicode.name_key(other) != unicode.name_key(result) }
  claim if every _, other in others { unicode.name_key(other) != unicode.name_key(own) } {
    result == own
  }

  taken = others.values().map(other => unicode.name_key(other))
  var name = Text(own), number = 2
  while taken.has(unicode.name_key(name)) {
    name = "{unicode.trim(own)} ({number})"
    number += 1
  }

  name
}

// The name for a shore's copy, among the shores that its maker already has.
pub fn for_copy(original: Str, others: [ShoreName]) -> ShoreName {
  claim every other in others { unicode.name_key(other) != unicode.name_key(result) }

  taken = Set.of(others.map(other => unicode.name_key(other)))
  words = without_number(unicode.trim(original))
  var number = 2
  while taken.has(unicode.name_key(with_number(words, number))) { number += 1 }

  with_number(words, number)
}

// Unlike `words.name_and_number`, this takes off a number of any length.
fn without_number(name: Str) -> Str {
  (words, some(last)) = name.cut_last(' ') else return name
  digits = last.strip_prefix("(")?.strip_suffix(")") else return name
  if not digits.is_empty() and digits.bytes.all(byte => byte.is_digit()) { words } else { name }
}

// The words are cut short to fit, but not within an accented letter or an emoji.
fn with_number(words: Str, number: Int) -> ShoreName {
  ending = " ({number})"
  room = words.first_chars(max_shore_name - ending.size).size
  kept = words.first_bytes(unicode.grapheme_start(words, room))
  ShoreName.of("{unicode.trim(kept)}{ending}") else panic("the words were cut to fit")
}

pub spec fn all_differ(by_id: Map<Text, Text>) -> Bool {
  every id, name in by_id {
    every other_id, other in by_id {
      id == other_id or unicode.name_key(name) != unicode.name_key(other)
    }
  }
}

pub fn are_distinct(by_id: Map<Text, Text>) -> Bool {
  claim result == all_differ(by_id)

  var seen = Set<Text>()
  for _, name in by_id {
    invariant every key: Text {
      seen.has(key) == any id, done in by_id { not _rest.has(id) and unicode.name_key(done) == key }
    }

    invariant every id, done in by_id {
      every other_id, other in by_id {
        _rest.has(id)
          or _rest.has(other_id)
          or id == other_id
          or unicode.name_key(done) != unicode.name_key(other)
      }
    }

    if not seen.add(unicode.name_key(name)) { return false }
  }

  true
}

// This can't be a `where` on their types, since names that are already saved have to stay valid.
pub fn check_readable(name: Str, field: Str) {
  if not is_readable(name) {
    fail calls.invalid(
      "Enter a name that others can read, with no hidden characters.",
      field: field,
    )
  }
}

fn is_readable(name: Str) -> Bool {
  var is_seen = false
  for char in name.chars {
    if steers_text(char) { return false }
    if leaves_a_mark(char) { is_seen = true }
  }

  is_seen
}

// Line breaks, other controls, and the characters that set the direction of whatever follows.
fn steers_text(char: Char) -> Bool {
  unicode.category(char) is :control | :line_separator | :paragraph_separator
    or char is '\u{202a}'..='\u{202e}' | '\u{2066}'..='\u{2069}'
}

const blank_braille = '\u{2800}'

fn leaves_a_mark(char: Char) -> Bool {
  (unicode.is_letter(char) or unicode.is_digit(char) or unicode.is_punctuation_or_symbol(char))
    and not unicode.is_default_ignorable(char)
    and char != blank_braille
}
