import unicode

// Capitals and spaces make no difference.
pub fn is_same_name(a: Str, b: Str) -> Bool {
  unicode.name_key(unicode.words(a).join("")) == unicode.name_key(unicode.words(b).join(""))
}
