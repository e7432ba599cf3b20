// Judges passages in which some readings dropped a digit, and went on to the size code.
import ./samples {
  accepted_from, accepted_in, judge, listed_in, read_by_all, readings_of, summary_from,
}

// --- A phantom in place of the real number ---

// The container is SEGU4244806. Without one of its 4s, and with the code's first 2, it's valid too.
test "the start of a size code doesn't finish a reading that dropped a digit" {
  dropped = each("b:SEGU4248062", "b:SEGU4248062 c:SEGU4248062 d:SEGU42480622")
  readings = readings_of("a:SEGU4244806{each("", "2", "22G1")} {dropped}")
  [:clerk(_, _, candidates)] = judge(readings) else panic("no clerk")
  expect candidates.any(candidate => candidate.number.text == "SEGU4244806")
}

test "a number whose own code was read isn't taken for one that dropped a digit" {
  expect summary_from("a:~SEGU4244806 b:SEGU424806222G1 c:SEGU4248062") == "SEGU4248062"
  expect summary_from("a:~SEGU4244806 b:SEGU4248062 c:SEGU4248062") == "inconsistent:SEGU4248062"

  // If the other was surely read, it may be a second container.
  expect summary_from("a:SEGU4244806 b:SEGU424806222G1 c:SEGU4248062") == "inconsistent:SEGU4248062"
}

// The container is MSCU2791524. Without its 1, and with the code's first 2, it's valid too.
test "a misread code doesn't let a reading that dropped a digit outvote a right one" {
  right = "MSCU2791524{each("22?1", "2261", "22G1")}"
  verdicts = judge(readings_of("a:{right} d:{right} b:MSCU2795242 c:MSCU2795242"))
  expect accepted_in(verdicts) == [] and listed_in(verdicts).has("MSCU2791524")
}

test "a number whose last digit begins a code, up to its type letter, is still outvoted" {
  expect summary_from("a:MSCU279152422G1 b:MSCU279152422G1 c:MSCU27952422G1") == "MSCU2791524"
}

// --- A phantom beside the real number ---

test "readings that dropped digits and end in a code don't make a second container" {
  list = "a:XENN681212822G b:XENN681212822G c:XENN6212822 c:XENN6212822 a:822 b:822"
  expect summary_from(list) == "XENN6812128 inconsistent:XENN6212822"
}

// The second is the first without its last two digits, and with a 2 and a 3.
test "two containers of one series both pass, though one's last digits could be a code" {
  (first, second) = ("MSKU1234565{each("", "22G1")}", "MSKU1234523{each("", "22G1")}")
  list = "a:{first} a:{second} b:{first} b:{second}"
  expect summary_from(list) == "MSKU1234523 MSKU1234565"
}

// The only container is GESU9933470. Without a 9, and with the code's first 2, it's valid too.
test "two bad frames don't add a container" {
  right = "GESU993347022G1"
  frames = "a:{right} b:{right} c:{right} d:{right} ".repeat(each(1, 25))
  expect summary_from("{frames} c:GESU9334702G1 d:GFSU93347022G1")
    == "GESU9933470 confusable:GESU9334702"
}

// WHLU3519304 is WHLU3519330 without a 3, and with the code's first 4.
test "a few bad frames among many don't add a container of the same series" {
  list = read_by_all("WHLU351933042G1", 3) + "a:WHLU3519304G1 b:WHLU3519304G1"
  expect summary_from(list) == "WHLU3519330 confusable:WHLU3519304"
}

test "a number that may be bad frames needs two cameras, and a third as many readings" {
  (times, second, expected) = each(
    (2, "a:WHLU351930442G1 b:WHLU351930442G1", "WHLU3519304 WHLU3519330"),
    (2, "a:WHLU351930442G1 b:?WHLU351930442?1", "WHLU3519304 WHLU3519330"),
    (2, "a:WHLU351930442G1 b:WHLU351930442G1 d:WHLU3519330", "WHLU3519330 confusable:WHLU3519304"),
    (1, "a:WHLU351930442G1 a:WHLU351930442G1 b:HLU3519304", "WHLU3519330 confusable:WHLU3519304"),
  )
  expect summary_from(read_by_all("WHLU351933042G1", times) + second) == expected
}

test "a booking doesn't let one camera add a number that may be bad frames" {
  list = read_by_all("GESU993347022G1") + "d:GESU993347022G1 c:GESU9334702G1 d:GFSU93347022G1"
  expect accepted_from(list, "GESU9933470 GESU9334702") == ["GESU9933470"]
}

test "a number that may be bad frames passes if it was read as well as the other" {
  list = "a:WHLU351933042G1 b:WHLU351933042G1 a:WHLU351930442G1 b:WHLU351930442G1"
  expect summary_from(list) == "WHLU3519304 WHLU3519330"
}
