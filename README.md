# A Pumpkin Through November

This is a web page on which you carve a pumpkin and then watch it grow old. You cut any face you like, prod it, and slide the weeks forward. The cut edges brown, thin teeth curl, the cheeks sag, and the grin slowly folds shut.

## Run it

The page is written in Stet, whose pages are experimental, and it has only been tried in Chromium. You need `stet` and Node 22.15 or later. Run this from the top of the project, and open http://127.0.0.1:8080.

    stet run --watch

## Carve, age and prod a first face

1. The page opens on Halloween with the knife out. Press **Blank** to get an uncut pumpkin.
2. Press **Mirror**. Drag a triangle in the upper left of the dashed oval, and let go where you began. The piece falls out, and so does its mirror image, which makes two eyes.
3. Press **Mirror** again to turn it off. Drag a wide, thin loop below the eyes for a mouth, keeping inside the oval. **Undo** takes back a slip.
4. Drag the slider to **November 21**. The pumpkin sinks, its edges brown, and its lips close. The knife is put away, and **Prod** is chosen for you.
5. Tap a cheek, and the pumpkin wobbles for seconds. You can also hold to press it, and drag.
6. Slide back to **October 31** and tap again. The face is just as you carved it, and it only shudders.

From there, try the three blades and the four stencils, or press **Carve** on a day in November. The play button lets the days pass by themselves. A portrait is taken each week, **Save strip** downloads those side by side, and **Snapshot** puts any moment in an album.

To use the keyboard, focus the picture, move with the arrow keys and hold Space. The page lists its other shortcuts.

## What is proved, and what is only tested

The program treats the flesh as a grid of points, called *samples*, which are three pixels apart. A drag of the knife is a *stroke*, and becomes *cuts*, which are straight lines in the flesh as it lay on Halloween. The proofs begin with those cuts, and they don't rule out a panic.

It is proved that a piece falls just when it's cut free, that flesh softens by its distance from the air, that going back to a day gives that day's saved shape, and that taking back a step gives the cuts that you had. The rules below say exactly how much: in each one, whatever follows the word **Proved** is proved.

Everything else is only tested. That includes four things that the proved rules depend on:

- Turning a drag into cuts is only tested, and so are measuring the distance to a cut and choosing the samples that it spares. So it isn't proved that the knife cuts all of the pointer's path and nothing else.
- The physics is only tested, by aging and shaking stencils, scribbles, ribbons and flaps.
- Drawing is only tested, from tracing the outlines and dividing the flesh into patches that bend, to painting the canvas.
- The controls and the browser's storage are only tested, including which day and which blade a stroke is given.

These commands run the checks and make a release. The tests need Chromium.

    stet prove
    stet test --scripts    # the scripts in test/ also stall a real browser, and kill one
    stet release           # writes the site to site/dist

## The rules

Lengths in the flesh are measured as it lay on Halloween.

### Drawing a stroke

- Carve works on any day. Choosing it or pressing the knife pauses the days and stills a wobble. If the picture hasn't reached the date, pressing the knife brings it there at once.
- Changing the date puts the knife away. That ends a stroke that's under way, and so does choosing a blade or pressing Mirror.
- A stroke follows the pointer at any speed, to wherever it's let go or interrupted. A press that never moves four pixels is a tremble, and cuts nothing. An arrow key moves ten pixels, or two with Shift.
- A busy page may show a cut late, but it makes the same cut. That needs a browser that lists the moves that a page has missed, as Chromium does on https or localhost. Elsewhere those moves are cut as one straight line.
- Letting go within 26 pixels of where the stroke began closes the loop, if the knife has been more than 39 away. A dashed line shows whenever that would happen, but is in no snapshot or portrait.
- Mirror reflects the stroke as it's seen, along with its closing line.
- The knife cuts the flesh that's seen under it that day, and both layers where they overlap. It parts any two samples that it passes between.
- A stroke that takes none of its day's flesh, counting its mirror image, changes nothing, including the portraits, Undo and Redo. **Proved:** cuts are found to take no flesh just when they would leave every sample as it is, so ignoring them never keeps a piece from falling.

### The blades

- Fine, Regular and Broad cut 3.2, 5.2 and 12 pixels wide, with round ends. **Proved:** Fine's blade is at most 3.5 wide, Broad's is 12, and each is wider than the gap between two samples.
- **Proved:** all of a stroke is cut with the blade that it began with, counting its mirror image and its closing line. Stencils are cut with Regular.
- Each tab has its own choice of blade, which starts as Regular and lasts until it's changed or the page is reloaded.
- A Fine slit is drawn between about 2.4 and 3.4 pixels wide, by how it lies on the samples, and its lips come apart whichever way it runs. A slanting one splits squares of the grid in two. **Proved:** no square is split unless Fine has cut the pumpkin.
- Fine strokes that keep eleven pixels apart always leave a thread between them, at any speed. It takes more where the flesh has stretched, and closer strokes may merge.
- Fine and Regular take no sample that's seen more than three pixels beyond the blade, so they spare the other lip of a slit unless it's under the blade too. Broad shaves flesh that only its edge passes over. At one lip of a thin slit it may also bite the other, even if the two have sagged apart.

### Pieces and the rim

- The rim is all that lies outside the oval, and it joins the back of the pumpkin. The oval shows whenever the knife is out, and sags with the flesh.
- **Proved:** a cut takes exactly the samples within half its own blade's width, apart from the rim and any that it lists as spared. Of the rest, those that are still joined to the rim stay, and all the others fall.
- Samples are only joined if they're side by side, so a neck under about four pixels wide may count as cut through.
- A piece is seen to fall, as it looked, whenever the picture goes forward into the first day on which it's free. The rest doesn't jump, and starts to give way the next day.
- Strokes that go right round a piece, even if they only just meet, either drop it or bring a message about the rim.
- A stroke meets the rim if it or its mirror image strays outside the oval, or comes within about two pixels of it. One that keeps five pixels inside never does.
- A stroke that meets the rim ends with the message if it takes flesh. If it takes none, the message comes once it has helped to go right round a piece, unless a reload or a new pumpkin came between.

### Softening and prodding

- The rind keeps air out, so open air means the cuts, even once they've closed.
- **Proved:** each sample is as soft as the opening that has done most would make it alone. That goes by their exact distance apart, up to 90 pixels. An opening adds nothing on its own day, and then just what a Halloween cut would in as many days.
- **Proved:** every sample is firm on Halloween and softer each day. Of two samples whose openings are equally old, the nearer is never firmer. No cut makes any sample firmer on any day.
- **Proved:** by the last day a Halloween cut's edge is at least 95% mush, and flesh that's out of the air's reach is at most 20%.
- **Proved:** the daily sag and a wobble give each patch the mean softness of its samples on that day, and the rind is worked out from the same distances and days.
- Softer flesh bends, shrinks and sinks more, and its rind is browner. So a new edge is clean where the flesh was sound, and already brown where the air had reached it. The two halves of a mirrored face soften alike.
- A straight, thin tooth curls toward the middle of the face. One that's in the middle, or that points sideways, may go either way. A tooth that's cut in November curls only by as much as it has softened since, and one that has begun to curl keeps to its side.
- Attached flesh holds together and stays in the picture, and lips rest on each other. Contact is approximate, so edges that are crushed together may overlap a little, most of all in a stack of very thin ribbons.
- A flick is quick at first and slow later, and a touch that misses does nothing. A wobble carries on as the days pass.

### Days and portraits

- A stroke belongs to its day, which gets a mark on the slider. That day and the later ones are worked out again, and later strokes keep their days and stay on the same flesh. A stencil or Blank starts a new pumpkin on Halloween.
- **Proved:** each day has exactly the flesh that's left by its own cuts and those of earlier days, in whatever order they were made.
- **Proved:** each day follows from the day before and its own cuts alone, so no prod or later stroke leaves a mark on it. Making cuts or taking them back keeps every saved day before theirs, and nothing else changes or discards a saved day.
- **Proved:** turning back to a day ends any wobble, and gives exactly its saved shape.
- The picture takes a moment to catch up with the slider. **Proved:** once it's at rest, its pumpkin has had all of this face's cuts and no others, and was painted from the saved shape and the rind of the day that's asked for. No piece of an old pumpkin goes on falling over a new one.
- **Proved:** a weekly portrait is only ever painted from its own day's saved shape and rind, and the strip takes the portraits in order. A stroke keeps the portraits of the days before its own, and any change to a day's cuts discards those from that day on.
- A snapshot has the picture's date. Each deleted snapshot can be brought back for 20 seconds, or until the page is left, and returns to its place with the same picture and date.

### Undo and Redo

- A *step* is a stroke, a stencil or Blank. Choosing a blade isn't one.
- Undo and Redo take the steps in the order in which they were made, and go to each one's day. They and their shortcuts need the knife to be out, and leave it out.
- **Proved:** taking back a step gives exactly the cuts that there were before it, with their days and blades, and adding it again gives those that there were after.
- **Proved:** up to 200 of the latest steps are kept. Giving up the oldest changes neither the face nor any that Undo can still reach.
- All tabs share one list of steps, so Undo takes back the latest, whichever tab made it, and never skips one. Another tab's change ends Redo. If a tab has missed a change, its first Undo only catches up.

### Saving

- The browser keeps the face, its steps and the album, but not the portraits. A step that was finished two seconds before a crash is kept. After a reload it's Halloween again, with Undo but no Redo.
- A saved face looks and ages as it did, after Undo, a reload or a new version of the page. Tests check that its cuts leave the same edges, and that some faces are the same to the last bit. **Proved:** the same cuts on the same days give the same shapes, provided that they leave the same edges.
- A cut is saved with its day, its blade and any flesh that it spares. One that has no day is Halloween's, one that has no blade is Regular's, and one that lists no flesh spares none. A tab that's running an older version shows each cut without the parts that it doesn't know, and may lose them if it saves.
- If storage runs short, the oldest steps are given up before the face, though the open tab can still undo them.
- A face that the page's first version saved opens with nothing to undo. Once a step has been saved, a tab that's running that version is no longer heard. If there's no room for a second copy of that face, it goes on being saved without steps or a guard against a crash, and the page warns that it couldn't save.

### Touch screens

- A finger on the picture carves or prods. A swipe to scroll that begins on the slider leaves the date alone.
- On a phone that's on its side, the whole picture stays in view, and everything else scrolls beside it.

## Where things are

The code is in site/src, and each file begins by saying what it's for.

| Part | Files |
|-|-|
| The rules | grid, shell, air, softness, diary, entry, month, history, and the lemmas in proofs/ |
| From strokes to outlines | blade, face, line, stroke, surface, rim, stencils, carving, outline, form |
| The soft body | cells, mesh, flesh, jut, body, contact, sag, wobble |
| The rind's pixels | rind, skin, warp, look |
| All of those behind one handle, as Wasm | pumpkin |
| Painting | performance, change, easel, lantern, scraps, scenery, brush |
| State | hand, knife, workbench, saving, days, surface_cache |
| Views | app, stage, timeline, tools, portraits, album, keys |

A file's tests are beside it. The knife has several files of them: those that begin with `stroke` need no page, and those that begin with `knife` drive one. The shared helpers are in helpers.tests, and in tabs.tests for the page.

The page uses Stet's look, icons, dialog, toasts and shortcuts. It leaves out extra/undo, whose steps are whole copies that can't be saved, and extra/gestures, which is for panning and zooming, where the knife needs every point of one pointer. It leaves out extra/zoomable, since a snapshot already opens at about its full size, and tooltips, since every button but play has its words on it.
