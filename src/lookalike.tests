expect likeness('8', '8') == 10
expect likeness('8', 'B') == 9 and likeness('B', '8') == 9
expect likeness('8', '3') == 5 and likeness('W', 'M') == 5
expect likeness('8', '4') == 0 and likeness('?', '4') == 0
expect has_twin('O') and has_twin('0') and not has_twin('3')

test "each pair is listed once" {
  pairs = "{twins} {similar}".words().map(pair => pair.bytes.sorted())
  expect pairs.all(pair => pair.size == 2)
  expect Set.of(pairs).size == pairs.size
}
