// Snapshots that people take for themselves. They're kept in the browser, and outlast the pumpkin.
import browser
import icons { Icon }
import widgets/dialog
import widgets/toasts
import ./calendar { Day, date_of }
import ./days
import ./easel

// A snapshot is stored as "album/TIME-RANDOM/DAY", so that the keys sort by when they were taken,
// and two that are taken at once don't replace each other.
const folder = "album/"

data Snapshot { key key: Text, day: Day, file: File }

var snapshots: List<Snapshot> = []
var opened: Snapshot? = none

fn Snapshot.read(key: Str, file: File) -> Snapshot? {
  (_, day) = key.cut_last('/')
  Snapshot { key, day: try Day.of(try (try day).to_int()), file }
}

fn read_album() {
  stored = await Storage.files(folder) else return
  @snapshots = stored.reversed().filter_map(((key, file)) => Snapshot.read(key, file))
}

// Another tab may have changed the album while this one wasn't in front.
task keep_up_to_date {
  loop {
    await read_album()
    await Window.wait_for(["focus"])
  }
}

pub action take_snapshot() {
  overlap if running

  key = "{folder}{Clock.now().ms()}-{Random.below(1_000_000)}/{days.pictured}"
  name = "pumpkin-{date_of(days.pictured).lower_ascii().replace(" ", "-")}.jpg"
  picture = await easel.flattened().blob("image/jpeg") else panic("the picture has a size")
  await keep(key, File([picture], name, type: "image/jpeg"), "Added to your album.")
}

fn keep(key: Str, file: File, news: Str) {
  if await Storage.set_file(key, file) {
    toasts.show(news, kind: :success, duration: 2s)
    await read_album()
  } else if await toasts.show_with_button(
    "This browser couldn’t keep the snapshot.",
    "Download it",
    kind: :error,
    duration: 0s,
  ) {
    Files.download(file)
  }
}

// It's deleted at once, and its key puts it back in the same place.
action delete(snapshot: Snapshot) {
  overlap if running

  @opened = none
  is_deleted = await Storage.set_file(snapshot.key, none)
  await read_album()
  if not is_deleted {
    toasts.show("The snapshot couldn’t be deleted.", kind: :error)
  } else if await toasts.show_with_button(
    "Deleted the snapshot from {date_of(snapshot.day)}.",
    "Bring it back",
    duration: 20s,
  ) {
    await keep(snapshot.key, snapshot.file, "It’s back in your album.")
  }
}

pub view Camera() {
  <button class="camera" on.click={take_snapshot()}><Icon name={icons.camera}/>"Snapshot"</button>
}

pub view Album() {
  <section aria-labelledby="album-heading" tabindex="-1">
    <h2 id="album-heading">"Your album"</h2>
    if @snapshots.is_empty() {
      <p>"Snapshots are kept here. Try to catch it mid-wobble."</p>
    }
    <div class="album">
      for snapshot in @snapshots {
        <button class="plain snapshot" on.click={@opened = snapshot}>
          <img file={snapshot.file} alt="Snapshot from {date_of(snapshot.day)}"/>
        </button>
      }
    </div>
  </section>
  if @opened is some(snapshot) { <Enlargement snapshot={snapshot}/> }
}

view Enlargement(snapshot: Snapshot) {
  <dialog.Dialog class="enlargement" aria-label="Snapshot" on.close={@opened = none}>
    <img file={snapshot.file} alt="The pumpkin on {date_of(snapshot.day)}"/>
    <div class="row">
      <strong>{date_of(snapshot.day)}</strong>
      <button class="ghost end" on.click={delete(snapshot)}>"Delete"</button>
      <button on.click={Files.download(snapshot.file)}>"Download"</button>
      <button class="primary" autofocus on.click={@opened = none}>"Close"</button>
    </div>
  </dialog.Dialog>
}
