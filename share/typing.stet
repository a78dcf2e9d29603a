// Reads what people type at the desk, on a Latin or a Khmer keyboard.
import ./lengths { Mm, PieceLength }

// Cambodia writes its decimals with a comma, and a caliper with a point, so either will do.
pub fn read_length(typed: Str) -> PieceLength? {
  number = with_latin_digits(typed).replace(",", ".").replace("\u{200b}", "")
  PieceLength.of(try Mm.read(number.trim()))
}

const max_code_size = 32

type Kind = letter | digit

// Returns the one spelling of a bundle's or a machine's code, so that a hold is found however its
// ticket is typed. Runs of letters and of digits are joined by hyphens, as in B-1042. It's none if
// there's no code, or if a character doesn't belong in one.
pub fn tidy_code(typed: Str) -> Text? {
  var code = "", run: Kind? = none
  for character in with_latin_digits(typed).upper_ascii().chars {
    if is_separator(character) {
      run = none
      continue
    }

    kind = try kind_of(character)
    if run != kind and not code.is_empty() { code.push('-') }
    code.push_char(character)
    run = kind
  }

  if 1 <= code.size <= max_code_size { code } else { none }
}

pub const code_advice = "Enter a short code of Latin letters and digits, such as B-1042."

fn kind_of(character: Char) -> Kind? {
  match character {
    'A'..='Z' => :letter
    '0'..='9' => :digit
    else => none
  }
}

// A Khmer keyboard's space bar types U+200B, which can't be seen.
fn is_separator(character: Char) -> Bool {
  character.is_space() or character is '-' | '–' | '_' | '/' | '.' | '#' | '\u{a0}' | '\u{200b}'
}

fn with_latin_digits(typed: Str) -> Text {
  var latin = ""
  for character in typed.chars {
    if character is '០'..='៩' {
      latin.add("{Int(character) - 0x17e0}")
    } else {
      latin.push_char(character)
    }
  }

  latin
}
