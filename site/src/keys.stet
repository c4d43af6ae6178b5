// The page's keyboard shortcuts.
import widgets/shortcuts { Command }
import ./album
import ./days
import ./hand

type Shortcut = play | flick | snapshot | undo | redo

const commands = [
  Command { id: Shortcut.play, label: "Play or pause the days", keys: "p" },
  Command { id: Shortcut.flick, label: "Flick", keys: "f" },
  Command { id: Shortcut.snapshot, label: "Take a snapshot", keys: "s" },
  Command { id: Shortcut.undo, label: "Undo a cut", keys: "mod+z" },
  Command { id: Shortcut.redo, label: "Redo a cut", keys: "mod+shift+z" },
]

var listener = shortcuts.Listener()

pub fn press(event: KeyEvent) {
  shortcut = @listener.press(event, commands) else return
  match shortcut {
    :undo => if hand.tool == :knife { hand.undo() }
    :redo => if hand.tool == :knife { hand.redo() }
    _ if event.repeat => return
    :play => days.toggle_playing()
    :flick => hand.flick_the_side()
    :snapshot => album.take_snapshot()
  }
}

pub view Help() {
  <details class="wide-only">
    <summary>"Keyboard shortcuts"</summary>
    <shortcuts.Sheet commands={commands}/>
  </details>
}
