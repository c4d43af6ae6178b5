import test_tabs { css, wait }
import ./tabs { open_page }

with test_tabs

test "the picture, the camera and the slider are all on a laptop's first screen" {
  tab = open_page()
  tab.resize(1366, 650)
  for target in [css(".stage"), "Snapshot", css(".timeline")] {
    box = tab.bounding_box(target)
    expect box.y + box.height <= 650.0
  }
}

test "the page fits a small phone" {
  tab = open_page()
  tab.resize(320, 640)
  wait(200ms)
  expect not tab.overflows_horizontally(css("html"))
}
