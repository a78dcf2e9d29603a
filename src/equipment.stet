// The factory's equipment, as it's saved.
import unicode
import ../share/lengths { NeedleLength }
import ./spacing

pub type NeedleName = Text
  where not it.is_blank() and it.char_count() <= 40, "Enter a name of up to 40 characters."

pub fn are_same_name(first: Str, second: Str) -> Bool {
  unicode.name_key(spacing.removed_from(first)) == unicode.name_key(spacing.removed_from(second))
}

pub data NeedleType { name: NeedleName, length: NeedleLength }

pub type LineName = Text
  where not it.is_blank() and it.char_count() <= 40, "Enter a line of up to 40 characters."

pub data Machine { line: LineName, needle_type_id: Text, is_in_use: Bool }
