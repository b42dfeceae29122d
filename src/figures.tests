test "a rare or a near-certain event isn't rounded to never or always" {
  expect [0, 1, 5, 500, 999, 1000].map(count => percent(count, 1000))
    == ["0%", "<1%", "1%", "50%", ">99%", "100%"]
}
