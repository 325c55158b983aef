expect name_and_number("Mary Jo (12)") == ("Mary Jo", " (12)")
expect ["Sam", "Mary Jo", "Sam (the tall)", "Sam (B)"].all(name => name_and_number(name).1 == "")

test "a copy gets the lowest number from 2 that's free, in place of any that the name had" {
  expect for_copy("Mussel Bay", ["Mussel Bay"]) == "Mussel Bay (2)"
  expect for_copy("Mussel Bay (7)", ["Mussel Bay (7)"]) == "Mussel Bay (2)"
  expect for_copy("Bay (2)", ["Bay (4)", "Bay (2)"]) == "Bay (3)"
  expect for_copy("Baie Été", [" BAIE E\u{301}TÉ (2) ", "Baie Ete (3)"]) == "Baie Été (3)"
  expect for_copy(" Bay (9)\u{a0}", []) == "Bay (2)"
  expect for_copy("Bay (3) (4)", []) == "Bay (3) (2)"
  expect for_copy("Bay ({"9".repeat(34)})", []) == "Bay (2)"
}

test "other endings are part of a shore's name, and its copy keeps them" {
  name = each("Year 4", "Bay(3)", "Bay (B)", "Bay ()", "Bay (-3)", "Bay (3) West", "(3)")
  expect for_copy(name, []) == "{name} (2)"
}

test "a long name's words are cut short, and its number is kept" {
  long = "The long and winding shore of Year Three"
  var names = List<ShoreName>()
  for _ in 2..=100 { names.push(for_copy(long, names)) }

  expect names[0] == "The long and winding shore of Year T (2)"
  expect names[7] == "The long and winding shore of Year T (9)"
  expect names[8] == "The long and winding shore of Year (10)"
  expect names[98] == "The long and winding shore of Year (100)"
  expect for_copy("É".repeat(36), []) == "{"É".repeat(36)} (2)"
  expect for_copy("É".repeat(37), []) == "{"É".repeat(36)} (2)"
}

test "the cut doesn't split an accented letter or an emoji" {
  last = each("e\u{301}", "🇳🇿", "👩\u{200d}🔬")
  expect for_copy("W".repeat(35) + last, []) == "{"W".repeat(35)} (2)"
}
