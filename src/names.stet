// When two names are too alike for people to tell apart.
import unicode

// A page draws several spaces as one, and some characters not at all, so those don't count. Nor
// does case.
pub fn look_alike(name: Str, other: Str) -> Bool { as_drawn(name) == as_drawn(other) }

fn as_drawn(name: Str) -> Text {
  var visible = ""
  for character in name.chars {
    if not unicode.is_default_ignorable(character) { visible.push_char(character) }
  }

  unicode.name_key(unicode.words(visible).join(" "))
}
