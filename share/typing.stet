// Reads what people type at the desk, on a Latin or a Khmer keyboard.
import ./lengths { Mm, PieceLength }

// Cambodia writes its decimals with a comma, and a caliper with a point, so either will do.
pub fn read_millimeters(typed: Str) -> Mm? {
  number = with_latin_digits(typed).replace(",", ".").replace("\u{200b}", "")
  Mm.read(number.trim())
}

pub fn read_length(typed: Str) -> PieceLength? { PieceLength.of(try read_millimeters(typed)) }

pub const length_advice = "Enter millimeters, such as 12.5."

const max_code_size = 32

type Kind = letter | digit

// Returns the one spelling of a bundle's or a machine's code, so that a hold is found however its
// ticket is typed. Runs of letters and of digits are joined by hyphens, as in B-1042. It's none if
// there's no code, or if a character doesn't belong in one.
pub fn tidy_code(typed: Str) -> Text? {
  claim if result is some(code) { is_tidy(code) }

  // So typing a code as it's shown always finds it.
  claim if is_tidy(typed) { result == typed }
  claim never panics

  var code = "", run: Kind? = none
  upper = with_latin_digits(typed).upper_ascii()
  prove if is_tidy(typed) { typed.is_ascii() }
  prove if is_tidy(typed) { upper == typed }
  for character in upper.chars {
    invariant is_tidy_so_far(code)
    invariant if code.size > 0 { code[code.size - 1] != '-' }
    invariant if run is some(kind) {
      code.size > 0 and (kind is :letter) == (code[code.size - 1] >= 'A')
    }

    invariant _rest.size <= upper.size and _rest.bytes == upper.bytes[upper.size - _rest.size..]
    invariant if is_tidy(typed) {
      done = upper.size - _rest.size
      if done > 0 and run is none {
        typed[done - 1] == '-' and code.bytes == typed.bytes[..done - 1]
      } else {
        code.bytes == typed.bytes[..done]
      }
    }

    if is_separator(character) {
      run = none
      continue
    }

    kind = try kind_of(character)
    if run != kind and not code.is_empty() { code.push('-') }
    code.push_char(character)
    run = kind
  }

  if 1 <= code.size <= max_code_size { code } else { none }
}

// What a tidy code looks like, said without any of the code that makes one.
pub spec fn is_tidy(code: [u8]) -> Bool {
  1 <= code.size <= 32 and is_tidy_so_far(code) and code[code.size - 1] != '-'
}

spec fn is_tidy_so_far(code: [u8]) -> Bool {
  every i in 0..code.size {
    match code[i] {
      'A'..='Z' => i == 0 or code[i - 1] is 'A'..='Z' | '-'
      '0'..='9' => i == 0 or code[i - 1] is '0'..='9' | '-'
      '-' => i > 0 and code[i - 1] != '-'
      else => false
    }
  }
}

pub const code_advice = "Enter a short code of Latin letters and digits, such as B-1042."

fn kind_of(character: Char) -> Kind? {
  match character {
    'A'..='Z' => :letter
    '0'..='9' => :digit
    else => none
  }
}

// A Khmer keyboard's space bar types U+200B, which can't be seen.
fn is_separator(character: Char) -> Bool {
  character.is_space() or character is '-' | '–' | '_' | '/' | '.' | '#' | '\u{a0}' | '\u{200b}'
}

fn with_latin_digits(typed: Str) -> Text {
  claim if typed.is_ascii() { result == typed }

  var latin = ""
  for character in typed.chars {
    invariant if typed.is_ascii() { latin.bytes + _rest.bytes == typed.bytes }

    if character is '០'..='៩' {
      latin.add("{Int(character) - 0x17e0}")
    } else {
      latin.push_char(character)
    }
  }

  latin
}
