import ./samples { readings_of }

// Shows the reading's number and the best kind of sighting that it is, or nothing if it has none.
fn kind_of(text: Str) -> Text {
  found = Sighting.of(readings_of("a:{text}")[0]) else return ""
  if found.is_clean { return "{found.number.text} clean" }
  if found.is_whole { return "{found.number.text} whole" }
  "{found.number.text} {if found.opens_or_is_whole() { "opening" } else { "in a row" }}"
}

// TCLU1587842 is valid, and its last 2 could begin a code.
test kind_of {
  "TCLU1587842"      => "TCLU1587842 clean"
  "TCLU158784222G1"  => "TCLU1587842 clean"
  "TCLU1587842G1"    => "TCLU1587842 clean"
  "TCLU158784222?1"  => "TCLU1587842 whole"
  "?????TCLU1587842" => "TCLU1587842 whole"
  "TCLU15878422G1"   => "TCLU1587842 opening"
  "?TCLU15878422G1"  => "TCLU1587842 in a row"
  "TCLU1587843"      => ""
  "TCLU158?7842"     => ""
  "CLU1587842"       => ""
}
