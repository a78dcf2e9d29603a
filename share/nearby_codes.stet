// The bundles that lay beside a machine when its needle broke. The server saves these codes, and
// the desk's form counts them while the clerk types.
import ./typing

pub const max_nearby = 20
pub const too_many_nearby = "A breakage can have at most {max_nearby} nearby bundles."

// A blank field is one that wasn't needed.
pub fn is_bad_code(typed: Str) -> Bool { not typed.is_blank() and typing.tidy_code(typed) is none }

// Returns each code that was typed, once and in order, other than the sewn bundle's.
pub fn read_nearby(sewn: Str, typed: [Text]) -> List<Text> {
  claim every code: Text {
    result.has(code) == (code != sewn and typed.any(text => typing.tidy_code(text) == code))
  }

  claim every code in result { typing.is_tidy(code) }
  claim every i in 0..result.size {
    every j in 0..i { result[i] != result[j] }
  }

  var codes = List<Text>(), known = Set<Text>()
  for text in typed {
    invariant every code: Text { known.has(code) == codes.has(code) }
    invariant every i in 0..codes.size {
      every j in 0..i { codes[i] != codes[j] }
    }

    code = typing.tidy_code(text) else continue
    if code == sewn or known.has(code) { continue }
    known.add(code)
    codes.push(code)
  }

  codes
}

test "nearby codes are tidied and keep their order, without repeats or the sewn bundle's" {
  expect read_nearby("B-1", ["B-៣", "b 2", "", "B2", "b1", "B-3"]) == ["B-3", "B-2"]
}
