import test_tabs { BrowserTab, css }
import ./tabs { go_to, on_stage, open_page, settle }

with test_tabs

// Whether the left and the right of the moon are lit.
fn moon(tab: BrowserTab) -> List<Bool> {
  [597, 641].map(x => {
    (across, down) = on_stage(tab, x, 4)
    tab.color_at(css("#scenery"), across, down).r > 180
  })
}

test "the moon is full on Halloween, and then wanes and waxes" {
  set_time_limit(120s)
  tab = open_page()
  expect moon(tab) == [true, true]
  for (day, halves) in [(7, [true, false]), (15, [false, false]), (23, [false, true])] {
    go_to(tab, day)
    expect moon(tab) == halves
  }
}

test "the scenery is painted again when the window changes size" {
  tab = open_page()
  tab.resize(600, 800)
  settle()
  expect moon(tab) == [true, true]
}
