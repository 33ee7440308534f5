import unicode

// Capitals, spaces and characters that don't show make no difference.
pub fn is_same_name(a: Str, b: Str) -> Bool { key_of(a) == key_of(b) }

// The blanks go first, since one could come between a letter and its accent.
fn key_of(name: Str) -> Text {
  unicode.name_key(unicode.split_where(name, is_blank).join(""))
}

fn is_blank(c: Char) -> Bool {
  c.is_space()
    or unicode.is_default_ignorable(c)
    or unicode.category(c) is :control | :format
    or c == empty_braille_cell
    or c == lost_picture
}

// Unicode calls these two symbols, though nothing is drawn for them.
const empty_braille_cell = '\u{2800}'
const lost_picture = '\u{fffc}'
