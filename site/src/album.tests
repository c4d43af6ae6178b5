import random
import test_tabs { BrowserTab, css, wait }
import ./calendar { last_day }
import ./tabs { classic_shoulder, color, hold, once_encoded, open_page }

with test_tabs

fn holds(tab: BrowserTab, count: Int) -> Bool {
  once_encoded(() => tab.count(css(".snapshot")) == count)
}

test "snapshots are listed newest first, and outlast a new pumpkin and a reload" {
  tab = open_page()
  tab.click("Snapshot")
  expect holds(tab, 1)
  tab.type("Day", "2")
  wait(1s)
  tab.click("Snapshot")
  expect holds(tab, 2)
  tab.click("Blank")
  tab.reload()
  expect holds(tab, 2)
  expect tab.name_of(css(".snapshot:nth-of-type(1)")) == "Snapshot from November 2"
  expect tab.name_of(css(".snapshot:nth-of-type(2)")) == "Snapshot from October 31"
}

test "a snapshot can be opened, downloaded and deleted" {
  tab = open_page()
  tab.click("Snapshot")
  expect holds(tab, 1)
  tab.click("Snapshot from October 31")
  tab.click("Download")
  expect tab.downloads().map(file => file.name) == ["pumpkin-october-31.jpg"]
  expect tab.downloads()[0].body.be16(0) == 0xffd8
  tab.click("Delete")
  expect holds(tab, 0)
  tab.reload()
  wait(1s)
  expect holds(tab, 0)
}

test "a snapshot that can't be kept is offered as a download" {
  tab = open_page()
  tab.set_storage_full(true)
  tab.click("Snapshot")
  expect once_encoded(() => tab.is_visible("Download it"))
  tab.click("Download it")
  expect tab.downloads().size == 1 and holds(tab, 0)
}

test "the offer to download a snapshot waits for an answer, since it has the only copy" {
  tab = open_page()
  tab.set_storage_full(true)
  tab.click("Snapshot")
  expect once_encoded(() => tab.is_visible("Download it"))
  wait(10m)
  expect tab.is_visible("Download it")
}

fn download_new_snapshot(tab: BrowserTab) -> List<u8> {
  count = tab.downloads().size
  tab.click("Snapshot")
  expect holds(tab, count + 1)
  tab.click(css(".snapshot:first-of-type"))
  tab.click("Download")
  tab.click("Close")
  tab.downloads()[count].body
}

// A blank pumpkin has no glow, so only the pumpkin itself can make the difference.
test "a snapshot catches the pumpkin in the middle of a shudder" {
  tab = open_page()
  tab.click("Blank")
  tab.click("Prod")
  wait(1s)
  at_rest = download_new_snapshot(tab)
  expect download_new_snapshot(tab) == at_rest
  tab.click("Give it a flick")
  wait(100ms)
  expect download_new_snapshot(tab) != at_rest
}

test "a snapshot that's taken while the picture is catching up has the picture's date" {
  tab = open_page()
  tab.type("Day", "30")

  // With the slider's own frame that makes three, and the picture moves on by a day in each.
  wait(100ms)
  tab.click("Snapshot")
  expect holds(tab, 1)
  expect tab.name_of(css(".snapshot")) == "Snapshot from November 3"
}

// The first row of the pumpkin's left shoulder, which sinks from each day to the next.
fn top_of_shoulder(tab: BrowserTab) -> Int {
  List.filled_by(200, y => y).partition_point(y => color(tab, 200, y).a < 128)
}

test "every snapshot is dated by what it shows, going forward, going back or at rest" {
  set_time_limit(120s)
  tab = open_page()
  dates = List.filled_by(last_day + 1, day => "Snapshot from {date_of(day)}")
  for count, (asked, delay) in [
    (30, 400ms),
    (30, 3s),
    (3, 50ms),
    (12, 3s),
    (13, 100ms),
    (13, 1s),
    (0, 50ms),
  ] {
    tab.type("Day", "{asked}")
    wait(delay)
    seen = top_of_shoulder(tab)
    tab.click("Snapshot")
    expect holds(tab, count + 1)

    // A moment between two days belongs to the later one.
    day = dates.find(tab.name_of(css(".snapshot:first-of-type"))) else panic("it has a date")
    expect classic_shoulder(max(day - 1, 0)).1 - 1 <= seen <= classic_shoulder(day).1 + 1
  }
}

fn dates(tab: BrowserTab) -> List<Text> {
  List.filled_by(tab.count(css(".snapshot")), i => {
    tab.name_of(css(".snapshot:nth-of-type({i + 1})")).replace("Snapshot from ", "")
  })
}

fn album_of(days: [Int]) -> BrowserTab {
  tab = open_page()
  for count, day in days {
    tab.type("Day", "{day}")
    wait(3s)
    tab.click("Snapshot")
    expect holds(tab, count + 1)
  }

  tab
}

fn delete_one(tab: BrowserTab, date: Str) {
  count = tab.count(css(".snapshot"))
  tab.click("Snapshot from {date}")
  tab.click("Delete")
  expect holds(tab, count - 1)
}

test "a deleted snapshot can be brought back to its place, and otherwise stays deleted" {
  set_time_limit(120s)
  tab = album_of([0, 7, 14])
  delete_one(tab, "November 7")
  expect dates(tab) == ["November 14", "October 31"]
  wait(10s)
  expect tab.is_visible("Bring it back")
  tab.click("Bring it back")
  expect holds(tab, 3) and dates(tab) == ["November 14", "November 7", "October 31"]
  tab.reload()
  expect holds(tab, 3) and dates(tab) == ["November 14", "November 7", "October 31"]
  delete_one(tab, "November 7")
  tab.reload()
  expect holds(tab, 2) and dates(tab) == ["November 14", "October 31"]
}

fn pictures(tab: BrowserTab) -> List<List<u8>> {
  List.filled_by(tab.count(css(".snapshot")), i => {
    tab.click(css(".snapshot:nth-of-type({i + 1})"))
    tab.click("Download")
    tab.click("Close")
    (tab.downloads().last() else panic("it was downloaded")).body
  })
}

fn bring_back(tab: BrowserTab, date: Str) {
  offer = tab.texts(css(".toast")).find_where(it => it.contains("from {date}."))
    else panic("it's on offer")
  tab.click(css(".toast:nth-child({offer + 1}) button", text: "Bring it back"))
}

test "whatever the order of deleting and bringing back, the album ends up just as it was" {
  set_time_limit(120s)
  tab = album_of([3, 0, 4, 1, 2])
  (seed, width, height) = each((1, 1000, 700), (2, 360, 740))
  tab.resize(width, height)
  (before, seen) = (dates(tab), pictures(tab))
  var rng = random.new(seed), order = copy before
  rng.shuffle(edit order)
  for date in order { delete_one(tab, date) }
  wait(10s)
  rng.shuffle(edit order)
  expect tab.count(css(".toast")) == 5
  for count, date in order {
    bring_back(tab, date)
    expect holds(tab, count + 1) and dates(tab) == before.filter(it => order[..count + 1].has(it))
  }

  tab.reload()
  expect holds(tab, 5) and dates(tab) == before
  for i, picture in pictures(tab) { expect picture == seen[i] }
}

test "a snapshot that can't be put back is offered as a download" {
  tab = album_of([0])
  picture = pictures(tab)[0]
  delete_one(tab, "October 31")
  tab.set_storage_full(true)
  tab.click("Bring it back")
  expect once_encoded(() => tab.is_visible("Download it"))
  tab.click("Download it")
  expect tab.downloads()[1].body == picture
}

test "the line that would close a loop isn't in a snapshot" {
  tab = open_page()

  // This is all in the hole of an eye, so only the line could make a difference.
  hold(tab, [(190, 240), (240, 240), (205, 235)])
  wait(100ms)
  expect tab.count(css(".closing line")) == 1
  tab.press("s")
  expect holds(tab, 1)
  tab.pointer_up()
  wait(100ms)
  tab.press("s")
  expect holds(tab, 2)
  both = pictures(tab)
  expect both[0] == both[1]
}
