test "case, spaces at the ends and how an accent was typed don't make another name" {
  spelling = each("BÉA", " Béa ", "Be\u{301}a")
  expect are_same("Béa", spelling)
  expect check_distinct(["Béa", "Ada", spelling], "Reds") fails Mistake { .. }
}

test "an accent does" {
  expect not are_same("Béa", "Bea")
  expect check_distinct(["Béa", "Bea"], "Reds") succeeds
}
