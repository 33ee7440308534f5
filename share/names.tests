test is_same_name {
  "Sam Hill", "sam  HILL"            => true
  "Sam Hill", "SamHill"              => true
  "Sam Hill", " Sam\u{a0}Hill\t"     => true
  "Ren\u{e9} Sky", "RENE\u{301} SKY" => true
  "Ren\u{e9} Sky", "Rene Sky"        => false
  "Sam Hill", "Sam Hill Jr."         => false
  "Sam Hill", "Hill Sam"             => false
}
