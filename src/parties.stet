// The names of counterparties. A matter finds its families by exact names, so a second way of
// typing a name would let a family escape it.
import unicode

// Two names are look-alikes if they differ, but have the same appearance. Invisible characters are
// dropped first, since one could hide a space at the end, or part an accent from its letter.
pub fn appearance(name: Str) -> Text {
  var visible = ""
  for c in name.chars {
    if not unicode.is_default_ignorable(c) { visible.push_char(c) }
  }

  unicode.name_key(visible)
}
