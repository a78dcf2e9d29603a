test "every spelling of a ticket gives the same code" {
  typed = each("B-1042", "b1042", " b 1042\n", "B/1042", "#B--1042.", "B\u{200b}១០៤២")
  expect tidy_code(typed) == "B-1042"
}

test "different tickets keep different codes" {
  expect tidy_code("1-23") == "1-23" and tidy_code("12 3") == "12-3"
  expect tidy_code("po4471/07a") == "PO-4471-07-A"
}

test "what isn't a code is refused" {
  expect tidy_code(each("", " - ", "B?1042", "ក12", "123456789012345678901234567890123")) is none
}

test "a tidy code stays as it is" (parts: List<u8>) {
  alphabet = ["a", "Z", "0", "៧", " ", "-", "/"]
  typed = parts.map(part => Text(alphabet[Int(part) % alphabet.size])).join("")
  if tidy_code(typed) is some(code) { expect tidy_code(code) == code }
}

test "a length is read with a point or a comma, in Latin or Khmer digits" {
  expect read_length(each("12.5", " 12,50 ", "១២,៥\u{200b}")) == 12.5
}

test "what isn't a piece's length is refused, and isn't rounded" {
  expect read_length(each("", "0", "-3", "100.01", "1.234", "1,2,3", "1 2", "12mm")) is none
}

// Each part is a run of letters or of digits. `choices` picks its spelling, and what comes between.
test "a ticket's code is its runs of letters and digits, however they're typed" (
  runs: List<u8>,
  choices: u32,
) {
  spellings = [("AZ", "az"), ("M", "m"), ("09", "០៩"), ("5", "៥")]
  separators = [" ", "-", "–", "_", "/", ".", "#", "\u{a0}", "\u{200b}", "\t", " - "]
  var typed = "", parts = List<Text>(), rest = Int(choices)
  for run in runs[..min(runs.size, 5)] {
    (tidy, other) = spellings[Int(run) % spellings.size]
    typed.add(if rest % 2 == 0 { tidy } else { other })
    typed.add(separators[rest / 2 % separators.size])
    parts.push(tidy)
    rest /= 2 * separators.size
  }

  expect tidy_code(typed) == if parts.is_empty() { none } else { some(parts.join("-")) }
}

test "a code can have 32 characters, counting its hyphens" {
  expect tidy_code("A" + "1".repeat(30)) == "A-" + "1".repeat(30)
  expect tidy_code("A" + "1".repeat(31)) is none
}
