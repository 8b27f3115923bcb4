// The code that lets someone into a cook-off, such as K7QM-2X9D.

// People copy a code from a sign, so this leaves out 0, 1 and the letters that look like them.
const alphabet = "23456789ABCDEFGHJKMNPQRSTUVWXYZ"

pub fn random() -> Text {
  var letters = ""
  for _ in 0..8 { letters.push(alphabet[Random.below(alphabet.size)]) }
  tidy(letters)
}

// Writes a code as it's saved, whatever its case, spaces and hyphens were.
pub fn tidy(typed: Str) -> Text {
  var code = ""
  for byte in typed.upper_ascii().bytes {
    if byte is not 'A'..='Z' | '0'..='9' { continue }
    if code.size == 4 { code.push('-') }
    code.push(byte)
  }

  code
}

expect tidy(" k7qm 2x9d ") == "K7QM-2X9D"
expect tidy("K7-QM2X9D") == "K7QM-2X9D"
