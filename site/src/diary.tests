test "each day's shape is kept under its own day" {
  var diary = Diary<Text>.new("round")
  diary.save_next_day("oval")
  diary.save_next_day("flat")
  expect diary.latest_day() == 2
  expect diary.entries == ["round", "oval", "flat"]
  diary.forget_from(2)
  expect diary.entries == ["round", "oval"]
}
