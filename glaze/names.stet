// Decides when two names that the potter typed are the same.
import unicode { is_default_ignorable, words }

// Names have the same key if they differ only in case, in the kind or number of spaces between
// their words, or in characters that can't be seen. A row whose name only looked like its
// neighbors' would otherwise be left out of its firing or its recipe.
pub fn name_key(name: Str) -> Text {
  var visible = ""
  for char in name.chars {
    if not is_default_ignorable(char) { visible.push_char(char) }
  }

  unicode.name_key(words(visible).join(" "))
}

// Names have the same spaceless key if they would match with all their spaces removed.
pub fn spaceless_key(name: Str) -> Text { name_key(words(name).join("")) }
