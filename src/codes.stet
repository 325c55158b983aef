// The codes that players join a shore with.
import sha256

// It has no vowels, so it can't spell a word, and none of 0, 1 and L, which are easily misread.
const alphabet = "23456789BCDFGHJKMNPQRSTVWXZ"

// A code looks like "K7Q-M2X-9DB".
pub fn random() -> Text {
  var code = ""
  for i in 0..9 {
    if i > 0 and i % 3 == 0 { code.add("-") }
    code.push_char(Char(alphabet[Random.below(alphabet.size)]))
  }

  code
}

// What a shore is found by. It's a hash, since an index isn't private, and only the code's letters
// and digits count, in either case.
pub fn index_key(code: Str) -> [u8; 32] {
  sha256.sha256(code.upper_ascii().bytes.filter(byte => byte.is_letter() or byte.is_digit()))
}
