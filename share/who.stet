// How the screens and the spreadsheet name an account. Names can repeat, and numbers can't.
import bytes { Bytes }
import fields

// The number is none in an old entry of the log of changes, which saved only a name.
pub data Who { name: Text, number: Int? }

pub Who is fields.Fields

pub Who is Bytes {
  version = 2

  fn upgrade(take old: Text) -> Who { Who { name: old, number: none } }
}

// As in "Sokha (no. 3)".
pub fn Who.label(self) -> Text {
  if @number is some(number) { "{@name} (no. {number})" } else { @name }
}

test "two accounts never read alike, even if a name imitates a number" (
  names: (Text, Text),
  numbers: (u8, u8),
) {
  first = Who { name: names.0, number: Int(numbers.0) }
  second = Who { name: each(names.0, names.1, first.label()), number: Int(numbers.1) }
  expect first.label() != second.label() or first == second
}
