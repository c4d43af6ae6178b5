// Keeps the face and its steps in the browser. Every tab adds to the same steps, so Undo can't skip
// over another tab's work.
import storage
import ./face { Face }
import ./history { History }
import ./stencils { Stencil }
import ./workbench

const key = "history"
const former_key = "face"

// Only this area outlasts a crash. It comes back a moment after the page opens, so nothing may be
// saved on opening.
live saved = storage.slot(key, History([]), area: :unsent, on.outside_change: catch_up())

// The first version of the page saved just a face. It's the starting point until a step is saved.
live former = storage.slot(former_key, Face { cuts: Stencil.classic.cuts() }, shows_notice: false)

// This tab's history, while it has more steps than storage has room for.
var unabridged: History? = none

pub live history = @unabridged else @saved.found else History(@former.value.cuts)

fn catch_up() {
  @unabridged = none
  workbench.forget_redo()
}

// A tab that was frozen may have missed another tab's save.
pub fn read_again() { @saved.read_again() }

pub fn save(history: History) {
  @unabridged = none
  if save_latest(history, history.steps.size) { return }
  @unabridged = history

  // The former face takes up room too, but it may only go once there's another. If even a bare
  // face won't fit beside it, we save over it.
  if not is_stored() and not save_latest(history, 0) {
    @former.set(Face { cuts: history.face() })
    return
  }

  _ = Storage.set(:local, former_key, none)
  save_what_fits(history)
}

fn is_stored() -> Bool { Storage.get(:unsent, key) is not none }

// Only a save can tell whether there's room, so this searches for the most steps that fit.
fn save_what_fits(history: History) {
  var fewest = 0, most = history.steps.size
  while fewest < most {
    count = (fewest + most + 1) / 2
    if save_latest(history, count) { fewest = count } else { most = count - 1 }
  }

  _ = save_latest(history, fewest)
}

// Saves the face with so many of its latest steps, and returns whether that worked.
fn save_latest(history: History, count: Size) -> Bool {
  @saved.change(it => {
    it = copy history
    it.keep_latest(count)
  })

  not @saved.has_failed
}
