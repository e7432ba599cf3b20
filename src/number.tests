test "sample numbers are valid, and only with their own check digit" {
  text = each("CSQU3054383", "MSKU9070323", "TOLU4734787", "HLXU1143116", "ZEPU0037255")
  for digit in 0..10 {
    changed = "{text[..10]}{digit}"
    expect (Number.of(changed) is not none) == (changed == text)
  }
}

// A's value is 10, so this sum is 10 + 20 + 40 + 80 + 256 * 8 = 2198, which is 9 more than
// 11 * 199.
expect Number.of("AAAA0000809") is not none

test "a remainder of 10 is written as 0" {
  expect Number.of("AAAA0000060") is not none  // 150 + 512 * 6 = 3222 = 11 * 292 + 10
}

test "the wrong shape is refused" {
  expect Number.of(
    each("", "CSQU305438", "CSQU30543833", "csqu3054383", "CSQU3O54383", "C5QU3054383")
  ) is none
}
