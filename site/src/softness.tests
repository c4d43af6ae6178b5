test "the front has moved nine samples in by the tenth day" {
  expect softness(9 * 9, 10) == 60
  expect softness(8 * 8, 10) == 90
  expect softness(1, 10) == 302
}
