# A Pumpkin Through November

Carve a face, prod it and slide the weeks forward as a firm pumpkin turns rubbery and its grin slowly folds shut.

- **Carve.** Drag inside the dashed oval, on any day. Go right round a piece and it falls out. There are three blades, four stencils, a mirror and Undo.
- **Wait.** Press play, or slide the date. Edges brown and pucker, thin teeth curl, cheeks sag, and the lips come to rest on each other.
- **Prod.** Tap to flick, or hold to press and drag. It shudders on Halloween, and wobbles for seconds a few weeks later.
- **Keep.** A portrait is taken each week, and they can be saved as a strip. Snapshot puts any moment in an album.

With a keyboard, focus the picture, move with the arrow keys and hold Space. An arrow moves ten pixels, or two with Shift, for slants and curves. The page lists its other shortcuts.

It's written in Stet, whose pages are experimental. It has only been tried in Chromium.

    stet run --watch    # serves it at http://127.0.0.1:8080
    stet test           # needs Chromium, and with --scripts it stalls one and kills one too
    stet prove
    stet release        # writes the site to site/dist

## Where the brief was silent

- Carve works on any day. It pauses the days and stills a wobble, and so does pressing the knife. Changing the date puts the knife away. A stencil or Blank starts a new pumpkin on Halloween.
- The knife cuts the flesh that's seen under it on that day, and both layers where they overlap. Mirror reflects the stroke as it's seen. If the picture is still on its way to the date, pressing the knife brings it there at once.
- A stroke follows the pointer all the way to where it's let go or interrupted, at any speed. A press that never moves four pixels is only a tremble, and cuts nothing. On a busy page the cut may appear late, but it's the same cut. That needs a browser that lists the moves that a page has missed, as Chromium does on https or localhost. Elsewhere those moves are cut as one straight line.
- The blades are Fine, Regular and Broad, which cut 3.2, 5.2 and 12 pixels wide, with round ends, in the flesh as it lay on Halloween. Each works on any day. A stroke's mirror image and the line that closes its loop have the stroke's blade. Stencils are cut with Regular.
- The flesh is sampled every three pixels, so a Fine slit is drawn between about 2.4 and 3.4 wide, by how it lies on the samples. Fine strokes that keep eleven pixels apart always leave a thread between them, at any speed. That's in the flesh as it lay on Halloween, so it takes more where that has since stretched. Closer ones may merge, by where they lie, which the owner has accepted.
- Broad shaves flesh that only its edge passes over, on any day. Its width is Halloween's, so at one lip of a thin slit it may also bite the other, even if the two have sagged apart. The owner has accepted that. Fine and Regular spare the other lip unless it's under the blade too.
- Choosing a blade ends a stroke that's under way, and isn't a step. Each tab has its own choice, which lasts until it's changed or the page is reloaded, and starts as Regular.
- A stroke belongs to its day, which gets a mark on the slider. Earlier days and their portraits stay as they were, and the rest are worked out again. Later strokes keep their days, and stay on the same flesh. A stroke that takes none of its day's flesh, counting its mirror image, changes nothing.
- A piece falls on the first day on which the strokes so far leave it free, and is seen to fall whenever the picture goes forward into that day. The rest of the pumpkin starts to give way the next day.
- The rim, outside the oval, joins the back of the pumpkin. It can't be cut, and "attached" means joined to it. The oval shows whenever the knife is out, and sags with the pumpkin. A stroke that takes flesh and also meets the rim, or whose mirror image does, ends with a message about the rim. That means straying outside the oval, or coming within about two pixels of it. Strokes that meet the rim and take no flesh get the message once they've helped to go right round a piece, if the page hasn't been reloaded in between.
- Letting go of the knife within 26 pixels of where the stroke began closes the loop, if it has been more than 39 away. Whenever it would, a dashed line joins the knife to the start, with its mirror image if Mirror is on. That line is in no snapshot or portrait.
- The rind keeps air out, so open air means the cuts, even once they've closed. A shut mouth goes on softening as if it were open. Flesh that the air never reaches still softens a little.
- Air works in from each opening at the same pace, from the day that it's made, and distances are measured in the flesh as it lay on Halloween. Flesh is as soft as the opening that has done most would make it alone. So a new edge is clean where the flesh was sound, and already brown where the air had reached it.
- A thin tooth curls toward the middle of the face. One that's in the middle, or that points sideways, may go either way. A tooth that's cut in November curls only by as much as it has softened since, and one that has begun to curl keeps to its side.
- Prods and flicks leave no mark, and a touch that misses does nothing. A wobble carries on as the days pass, and ends if you go back.
- On a phone that's on its side, the whole picture stays in view, and everything else scrolls beside it. A finger on the picture carves or prods. A swipe to scroll that begins on the slider leaves the date alone.
- The picture takes a moment to catch up with the slider, and a snapshot has the picture's date.
- The browser keeps the face, its last 200 steps and the album. A step is a stroke, a stencil or Blank, and one that was finished two seconds before a crash is kept. If storage runs short, the oldest steps are given up before the face, though the tab that's open can still undo them.
- A face that the page's first version saved opens with nothing to undo. Once a step has been saved, a tab that's still running that version is no longer heard. If there's no room for a second copy of that face, it goes on being saved in the old way, with no steps and no guard against a crash, and the page warns that it couldn't save.
- A cut is saved with its day, its blade and any flesh that it spares, and keeps them whichever blade is chosen later. One that has no day is Halloween's, one that has no blade is Regular's, and one that lists no flesh spares none. So a face that was saved earlier looks and ages as it did, stray cuts and all. A tab that's still running an older version shows each cut without the parts that it doesn't know, and may lose them if it saves.
- After a reload it's Halloween again, with Undo but no Redo, and the days are worked out afresh. The weekly portraits aren't stored.
- Undo and Redo take the steps in the order in which they were made, and go to each one's day. That's Halloween for a stencil or Blank. They and their shortcuts need the knife to be out, and leave it out.
- All tabs share one list of steps, so Undo takes back the latest, whichever tab made it, and never skips one. Another tab's change ends Redo. If a tab has missed a change, its first Undo only catches up.
- A deleted snapshot can be brought back for 20 seconds, or until the page is left. It returns with the same picture and date, to the same place. Each one has its own offer.

## The rules that it keeps

The proofs are about a grid of points in the flesh, called samples, which are three pixels apart. They begin with the cuts, which are straight lines in the flesh as it lay on Halloween. They don't rule out a panic.

Three things are only tested, for every rule below:

- **Turning a drag into cuts,** which in November means finding the flesh that has sagged under it. So it isn't proved that the knife cuts all of the pointer's path, or nothing else.
- **Turning the flesh into a picture:** tracing its outlines, dividing it into the patches that bend, stretching the rind over them, and painting the canvas.
- **The controls and the browser's storage,** such as the buttons, the slider, saving and other tabs.

**Strokes that go right round a piece drop it or bring the message about the rim, and Fine and Regular cut only where the knife went** (stage.stet, stroke.stet, surface.stet, trail.stet).

- Only tested, on drawn paths at many speeds, over ten pumpkins from Halloween to November 30: strokes that only just meet drop their piece, the knife parts any two samples that it passes between, and a loop that keeps five pixels inside the oval brings no message. Fine and Regular take no sample that's seen more than three pixels beyond the blade, counting the mirror image.
- Only tested, in a real Chromium by test/busy.mjs: a page that's stalled or slowed saves the very cuts that an idle one does, with a mouse or a finger.

**On every day, any piece cut completely free has fallen out, and nothing still attached has** (shell.stet, carving.stet, entry.stet, month.stet, performance.stet).

- Proved: a cut takes exactly the samples within half its blade's width, apart from the rim and any that it lists as spared. Of the rest, those that are still joined to the rim stay, and all the others fall. Samples are only joined if they're side by side, so a neck that's under about four pixels wide may count as cut through.
- Proved: each day has exactly the flesh that's left by its own cuts and those of earlier days, in whatever order they were made.
- Proved: once the picture is at rest, its pumpkin has had all of this face's cuts and no others. No piece of an old pumpkin goes on falling over a new one.
- Only tested: measuring the distance to a cut, choosing the samples that it spares, that a closed loop of cuts frees its middle, that attached flesh holds together as it sags and doesn't jump when a piece goes, and that a piece is seen to fall as it looked.

**A cut keeps the width of the blade that made it, and Regular is the knife as it was** (blade.stet, stroke.stet, stencils.stet, carving.stet, cells.stet).

- Proved: all of a stroke is cut with the blade that it began with, counting its mirror image and its closing line. Stencils are cut with Regular. Each cut takes flesh by its own blade's width.
- Proved: Fine's blade is at most 3.5 pixels wide, Broad's is 12, and each blade is wider than the gap between two samples.
- Proved: the squares of the grid are only ever split in two, as a slanting Fine slit needs, in a pumpkin that Fine has cut.
- Only tested: that a stroke begins with the chosen blade, how wide its slit comes out, and that the lips come apart whichever way it runs. So is that a saved pumpkin looks and ages as it did. A Regular one that was drawn on three days is checked, to the last bit, against the version that had one blade, and one with every blade against the first version that had three.

**A stroke that takes no flesh changes nothing** (carving.stet, pumpkin.stet, workbench.stet).

- Proved: a stroke is found to take no flesh just when its cuts would leave every sample as it is. So ignoring it never keeps a piece from falling.
- Only tested: that the page asks this of the right face, the right day and both halves of a mirrored stroke, and then leaves the portraits, Undo and Redo alone.

**Undo gives back exactly the face that you had, before a reload or after it, and its days come out as they did** (history.stet, month.stet).

- Proved: taking back a step gives exactly the cuts that there were before it, with their days and blades, and adding it again gives those that there were after.
- Proved: up to 200 steps are kept. Giving up the oldest changes neither the face nor any that Undo can still reach.
- Proved: the same cuts on the same days give the same shapes, provided that they leave the same edges.
- Only tested: that they do leave the same edges when they're made again after Undo or a reload. So are which step Redo adds, the day that Undo and Redo go to, and keeping the steps through a reload, short storage or a crash, for which test/crash.mjs kills a real browser.

**Flesh softens according to its distance from each opening, and how long that has been open** (air.stet, softness.stet, flesh.stet, month.stet, sag.stet, wobble.stet).

- Proved: each sample is as soft as the opening that has done most would make it alone. That goes by their exact distance apart as the flesh lay on Halloween, up to 90 pixels. An opening adds nothing on its own day, and then just what a Halloween cut would in as many days.
- Proved: every sample is firm on Halloween and softer each day. Of two samples whose openings are equally old, the nearer is never firmer. No cut makes any sample firmer on any day.
- Proved: by the last day a Halloween cut's edge is at least 95% mush, and flesh that's out of the air's reach is at most 20%.
- Proved: the daily sag and a wobble give each patch the mean softness of its samples on that day, and the rind is worked out from the same distances and days.
- Only tested: that softness shows. A softer patch bends, shrinks and sinks more, softer rind is browner, a new edge browns and a new tooth curls in its own time, and the two halves of a mirrored face soften alike.

**A stroke never changes any day before its own, and going back to a day restores exactly that day's saved shape** (diary.stet, entry.stet, month.stet, pumpkin.stet, performance.stet).

- Proved: each day follows from the day before and its own cuts alone, so no prod or later stroke leaves a mark on it. Making cuts or taking them back keeps every saved day before theirs, and nothing else changes or discards a saved day.
- Proved: turning back to a day ends any wobble, and gives exactly its saved shape. A picture that's at rest was painted from the saved shape and the rind of the day that's asked for.
- Proved: a weekly portrait is only ever painted from its own day's saved shape and rind, and the strip takes the portraits in order. A stroke keeps the portraits of the days before its own, and any change to a day's cuts discards those from that day on.
- Only tested: that a stroke is given the right day, that the picture does come to rest, the shapes between two days, that each week's portrait does get taken and shown, where it's drawn on the strip, and a snapshot's date.

**The physics is only tested.** Straight, thin teeth curl wherever they are and whichever way they point, cheeks sag, lips rest on each other, and a flick is quick at first and slow later. The stencils, generated scribbles, thin ribbons and flaps on a narrow hinge are all aged to the last day, and so are scribbles and flaps that are cut in November, and scribbles, slits, whiskers and flaps that are cut with other blades. The scribbles and flaps are shaken there too, and have to hold together and stay in the picture. Contact is approximate, so edges may overlap a little where they're crushed together, most of all in a stack of ribbons that are only a few pixels thick. The owner has accepted that overlap. Two stencils are checked, to the last bit, against how they aged before November could be carved.

The album, the oval, the slider's marks, the line that closes a loop, the message about the rim, the layout and the keyboard are only tested too.

## How it's made

Everything is in site/src.

| Part | Files |
|-|-|
| The rules | grid, shell, air, softness, diary, entry, month, history, and the lemmas in proofs/ |
| From strokes to outlines | blade, face, stroke, surface, trail, stencils, carving, outline, form |
| The soft body | cells, mesh, flesh, jut, body, contact, sag, wobble |
| The rind's pixels | rind, skin, warp, look |
| All of those behind one handle, as Wasm | pumpkin |
| Painting | performance, easel, lantern, scraps, scenery, brush |
| State | workbench, saving, days, hand |
| Views | app, stage, timeline, tools, portraits, album, keys |

It uses Stet's look, icons, dialog, toasts and shortcuts. It leaves out extra/undo, whose steps are whole copies that can't be saved, and extra/gestures, which is for panning and zooming, where the knife needs every point of one pointer. It leaves out extra/zoomable, since a snapshot already opens at about its full size, and tooltips, since every button but play has its words on it.
