// Khmer is written without spaces between words. Its keyboard's space bar types U+200B, which can't
// be seen, so nobody can tell how a name was spaced.
import unicode

// Drops whitespace, and whatever else is invisible.
pub fn removed_from(text: Str) -> Text {
  var kept = ""
  for character in text.chars {
    if not (character.is_space() or unicode.is_default_ignorable(character)) {
      kept.push_char(character)
    }
  }

  kept
}
