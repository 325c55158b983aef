// Telling names apart by a number, as in "Sam (2)", "Mussel Bay (2)" and "Starfish 2".
import unicode
import ./design { CreatureName, ShoreName, max_shore_name }

// What someone goes by among these others, whose names are under their ids. Here and in `for_copy`,
// it's proved that the name differs from theirs. Which number it gets is only tested.
pub fn for_person(own: Str, others: Map<Text, Text>) -> Text {
  claim every _, other in others { unicode.name_key(other) != unicode.name_key(result) }
  claim if every _, other in others { unicode.name_key(other) != unicode.name_key(own) } {
    result == own
  }

  first_free(others.values(), 1, number => {
    if number == 1 { Text(own) } else { "{unicode.trim(own)} ({number})" }
  })
}

// The name for a shore's copy, among the shores that its maker already has.
pub fn for_copy(original: Str, others: [ShoreName]) -> ShoreName {
  claim every other in others { unicode.name_key(other) != unicode.name_key(result) }

  // The copy's number replaces its shore's, however long that is.
  name = unicode.trim(original)
  words = split_number(name)?.0 else name
  free = first_free(others, 2, number => cut_to_fit(words, " ({number})"))
  ShoreName.of(free) else panic("the words were cut to fit")
}

// The name that "Add a creature" offers.
pub fn for_new_creature(others: [Text]) -> CreatureName {
  free = first_free(others, 1, number => if number == 1 { "Starfish" } else { "Starfish {number}" })
  CreatureName.of(free) else panic("that's short enough")
}

// A person's name and its number, for the picture, which may cut the name short but never the
// number. One that's too long for an Int can't have come from `for_person`, and would leave the
// name no room, so it counts as part of the name.
pub fn name_and_number(name: Str) -> (Text, Text) {
  (own, digits) = split_number(name) else return (name, "")
  if digits.parse_digits(10) is none { (name, "") } else { (own, " ({digits})") }
}

// Counts up from `lowest`, until the name with that number differs from all of the others.
fn first_free(others: [Text], lowest: Int, name_with: fn(Int) -> Text) -> Text {
  taken = Set.of(others.map(other => unicode.name_key(other)))
  var number = lowest, name = name_with(lowest)
  while taken.has(unicode.name_key(name)) {
    number += 1
    name = name_with(number)
  }

  name
}

// Splits "Sam (12)" into "Sam" and "12".
fn split_number(name: Str) -> (Str, Str)? {
  (words, some(last)) = name.cut_last(' ') else return none
  digits = try last.strip_prefix("(")?.strip_suffix(")")
  if digits.is_empty() or not digits.bytes.all(byte => byte.is_digit()) { return none }
  (words, digits)
}

// The words are cut short to fit a shore's name, but not within an accented letter or an emoji.
fn cut_to_fit(words: Str, ending: Str) -> Text {
  room = words.first_chars(max_shore_name - ending.size).size
  kept = words.first_bytes(unicode.grapheme_start(words, room))
  "{unicode.trim(kept)}{ending}"
}
