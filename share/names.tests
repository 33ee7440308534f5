test is_same_name {
  "Sam Hill", "sam  HILL"            => true
  "Sam Hill", "SamHill"              => true
  "Sam Hill", " Sam\u{a0}Hill\t"     => true
  "Ren\u{e9} Sky", "RENE\u{301} SKY" => true
  "Ren\u{e9} Sky", "Rene Sky"        => false
  "Sam Hill", "Sam Hill Jr."         => false
  "Sam Hill", "Hill Sam"             => false
}

fn characters_in(property: Str) -> List<Char> {
  ranges = unicode.property_ranges(property) else panic("no such property")
  var found = List<Char>()
  for range in ranges.chunks(2) {
    for code in range[0]..=range[1] { found.push(Char.of(u32(code)) else never) }
  }

  found
}

test "no character that doesn't show makes a difference, wherever it is" {
  set_time_limit(2m)

  // The last two are an empty Braille cell, and what's left of a pasted picture.
  hidden = ["Default_Ignorable_Code_Point", "Format", "Control", "White_Space"].flat_map(
    name => characters_in(name)
  ) + ['\u{2800}', '\u{fffc}']
  for c in hidden {
    for name in [
      "{c}Ren\u{e9} Sky",
      "Rene{c}\u{301} Sky",
      "Ren\u{e9}{c}Sky",
      "Ren\u{e9} Sky{c}{c}",
    ] {
      expect is_same_name(name, "Ren\u{e9} Sky") and is_same_name("Ren\u{e9} Sky", name)
    }
  }
}

test "a letter, a digit or an accent that shows does make one" {
  for c in ["Latin", "Canadian_Aboriginal", "Decimal_Number"].flat_map(name => characters_in(name))
      + ['\u{301}', ':', '\u{2019}'] {
    expect not is_same_name("Sam Hill{c}", "Sam Hill")
  }
}
