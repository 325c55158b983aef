import ./helpers/texts { chars_with }

test "a code ignores its case, and every kind of space and hyphen, wherever they are" {
  for gap in chars_with(["White_Space", "Dash", "Cf"]) {
    expect (gap, index_key("{gap}k7q{gap}M{gap}2x9Db{gap}") == index_key("K7Q-M2X-9DB"))
      == (gap, true)
  }
}

test "a code with any letter or digit changed, added or left out is another code" {
  code = "K7QM2X9DB"
  for at in 0..code.size {
    expect index_key(code[..at] + code[at + 1..]) != index_key(code)
    for other in "0123456789ABCDEFGHIJKLMNOPQRSTUVWXYZ".chars {
      changed = "{code[..at]}{other}{code[at + 1..]}"
      expect (index_key(changed) == index_key(code)) == (changed == code)
      expect index_key("{code[..at + 1]}{other}{code[at + 1..]}") != index_key(code)
    }
  }
}

test "each of a new code's nine characters can be any of 27" {
  drawn = List.filled_by(1000, _ => random().replace("-", ""))
  expect drawn.all(code => code.size == 9) and Set.of(drawn).size == 1000
  for at in 0..9 { expect Set.of(drawn.map(code => code[at])).size == 27 }
}
