// input.tests tries the spellings of a time, by the day that each counts toward.
test parse_offset {
  "+00:00"    => some(0)
  "+05:45"    => some(20_700)
  "-00:30"    => some(-1800)
  "+00:19:32" => some(1172)
  "01:00"     => none
  "+24:00"    => none
  "+1"        => none
}
