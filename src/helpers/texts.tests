// The refusals that several files expect, and characters to make awkward names from.
import unicode

pub const no_such_code = "No shore has that code. Check it with your keeper."
pub const unreadable = "Enter a name that others can read, with no hidden characters."

pub fn impossible(letter: Str, most: Int) -> Text {
  "Stretch {letter}'s wish can't be granted. The most homes that it can get is {most}."
}

// Every character that has one of these Unicode properties.
pub fn chars_with(properties: [Str]) -> List<Char> {
  var found = List<Char>()
  for property in properties {
    ranges = unicode.property_ranges(property) else panic("Unicode has that property")
    for range in ranges.chunks(2) {
      for point in range[0]..=range[1] { found.push(Char(point)) }
    }
  }

  found
}
