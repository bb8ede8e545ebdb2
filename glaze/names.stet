// Decides when two names that the potter typed are the same, and when they're too alike to tell.
pub module

import unicode { category, is_default_ignorable, is_digit, words }

// Names have the same key if they differ only in case, in the kind or number of spaces between
// their words, or in characters that can't be seen. A row whose name only looked like its
// neighbors' would otherwise be left out of its firing or its recipe.
pub fn name_key(name: Str) -> Text {
  var visible = ""
  for char in name.chars {
    if not is_unseen(char) { visible.push_char(char) }
  }

  unicode.name_key(words(visible).join(" "))
}

fn is_unseen(char: Char) -> Bool {
  is_default_ignorable(char) or (category(char) == :control and not char.is_space())
}

pub fn is_blank_name(name: Str) -> Bool { name_key(name).is_empty() }

internal fn has_letter_or_numeral(name: Str) -> Bool {
  name_key(name).char_list().any(char => is_letter(char) or is_numeral(char))
}

// Names have the same spaceless key if they would match with all their spaces removed.
internal fn spaceless_key(name: Str) -> Text { name_key(words(name).join("")) }

// A name's letters, with any marks on them, and its numerals and plus signs.
internal fn outline(name: Str) -> Text {
  var kept = "", is_in_letter = false
  for char in spaceless_key(name).chars {
    is_in_letter = is_letter(char) or (is_in_letter and is_mark(char))
    if is_in_letter or is_numeral(char) or char == '+' { kept.push_char(char) }
  }

  kept
}

// Unicode counts some apostrophes, primes and lone accents as letters.
fn is_letter(char: Char) -> Bool {
  unicode.is_letter(char) and char is not '\u{2b9}'..='\u{2ff}'
}

fn is_mark(char: Char) -> Bool { category(char).label.starts_with("M") }
fn is_numeral(char: Char) -> Bool { category(char).label.starts_with("N") }

// Whether one of two names with the same outline has a point between digits, where the other has no
// point at all. So "1. 5" and "1..5" could be slips for either "1.5" or "15".
internal fn differ_in_a_point(a: Str, b: Str) -> Bool {
  (first, second) = (points_in(a), points_in(b))
  not first.all.has_all(second.between_digits) or not second.all.has_all(first.between_digits)
}

// A point's place is the number of digits before it.
data Points { all: Set<Int>, between_digits: Set<Int> }

fn points_in(name: Str) -> Points {
  chars = name_key(name).char_list()
  var points = Points { all: Set(), between_digits: Set() }, place = 0
  for at, char in chars {
    if is_digit(char) { place += 1 }
    if char != '.' { continue }
    points.all.add(place)
    if 0 < at < chars.size - 1 and is_digit(chars[at - 1]) and is_digit(chars[at + 1]) {
      points.between_digits.add(place)
    }
  }

  points
}
