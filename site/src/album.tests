import test_tabs { BrowserTab, css, wait }
import ./tabs { once_encoded, open_page }

with test_tabs

fn holds(tab: BrowserTab, count: Int) -> Bool {
  once_encoded(() => tab.count(css(".snapshot")) == count)
}

test "snapshots are listed newest first, and outlast a new pumpkin and a reload" {
  tab = open_page()
  tab.click("Snapshot")
  expect holds(tab, 1)
  tab.type("Day", "2")
  wait(1s)
  tab.click("Snapshot")
  expect holds(tab, 2)
  tab.click("Blank")
  tab.reload()
  expect holds(tab, 2)
  expect tab.name_of(css(".snapshot:nth-of-type(1)")) == "Snapshot from November 2"
  expect tab.name_of(css(".snapshot:nth-of-type(2)")) == "Snapshot from October 31"
}

test "a snapshot can be opened, downloaded and deleted" {
  tab = open_page()
  tab.click("Snapshot")
  expect holds(tab, 1)
  tab.click("Snapshot from October 31")
  tab.click("Download")
  expect tab.downloads().map(file => file.name) == ["pumpkin-october-31.jpg"]
  expect tab.downloads()[0].body.be16(0) == 0xffd8
  tab.click("Delete")
  expect holds(tab, 0)
  tab.reload()
  wait(1s)
  expect holds(tab, 0)
}

test "a snapshot that can't be kept is offered as a download" {
  tab = open_page()
  tab.set_storage_full(true)
  tab.click("Snapshot")
  expect once_encoded(() => tab.is_visible("Download it"))
  tab.click("Download it")
  expect tab.downloads().size == 1 and holds(tab, 0)
}

fn download_new_snapshot(tab: BrowserTab) -> List<u8> {
  count = tab.downloads().size
  tab.click("Snapshot")
  expect holds(tab, count + 1)
  tab.click(css(".snapshot:first-of-type"))
  tab.click("Download")
  tab.click("Close")
  tab.downloads()[count].body
}

// A blank pumpkin has no glow, so only the pumpkin itself can make the difference.
test "a snapshot catches the pumpkin in the middle of a shudder" {
  tab = open_page()
  tab.click("Blank")
  tab.click("Prod")
  wait(1s)
  at_rest = download_new_snapshot(tab)
  expect download_new_snapshot(tab) == at_rest
  tab.click("Give it a flick")
  wait(100ms)
  expect download_new_snapshot(tab) != at_rest
}

test "a snapshot that's taken while the picture is catching up has the picture's date" {
  tab = open_page()
  tab.type("Day", "30")

  // That's two frames, and the picture moves on by a day in each.
  wait(100ms)
  tab.click("Snapshot")
  expect holds(tab, 1)
  expect tab.name_of(css(".snapshot")) == "Snapshot from November 2"
}
