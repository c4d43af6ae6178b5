# Reviews

## 2027-01-09, at 98c8e7a

Three bugs, each seen in the built page in Chromium. Points are in the pumpkin's own pixels, in a window of 1264 by 900, where those are the screen's pixels too. A slow drag moves the pointer one pixel at a time, and a quick one goes straight from corner to corner.

### Bugs, worst first

**1. A piece stays in, though the knife has gone right round it.**

- Input: on Blank, with Regular or Fine, drag slowly through (315, 250), (272, 250), (272, 310) and (315, 310). Then drag slowly through (315, 250), (358, 250), (358, 310) and (315, 310). The two strokes begin at one point and end at one point.
- Right: the box falls out. SPEC.md says that any piece cut completely free does, and README.md says "Go right round a piece and it falls out". It does fall if the same drags are quick.
- Seen: each slit stops three pixels short of where the knife was let go, and the box hangs by a thread at (315, 310).
- Fine meets this most. Of 400 generated boxes, each cut as four slow strokes from corner to corner at the scale of a window that's 1280 wide, 92 stayed in with Fine and none with Regular. So did 9 of 400 small Fine rings that ended exactly where they began.

**2. In November, Regular and Fine cut flesh that's far from the knife, and a piece that's still attached falls.**

- Input: on Blank, with Fine, drag quickly through (200, 200), (315, 380) and (430, 200), and then from (230, 232) to (310, 358). That leaves a thread between two slits, joined at both ends. Go to November 28, press Carve, and with Regular drag quickly from (236, 360) to (256, 349), which crosses the thread once.
- Right: the thread is cut where the knife crossed it, and both parts stay, since each is still joined at its other end. SPEC.md says that nothing still attached falls. README.md says that the knife cuts the flesh that's seen under it, and lets only Broad nick the other lip.
- Seen: the thread is also cut 35 pixels from the stroke, near (266, 383), and the length between the two cuts falls out.
- Stray nicks came up to 42 pixels from the knife, with Fine as well as Regular, and only on faces that have a slanting Fine slit. Most drop nothing.

**3. Fine whiskers that are eight pixels apart can run together.** This one is small.

- Input: on Blank, with Fine, drag slowly from (242, 330) to (312, 266), and from (242, 341) to (312, 277). They're 8.1 pixels apart.
- Right: a whole thread between them. README.md says that Fine cuts that are eight pixels apart always leave flesh between them.
- Seen: the thread is broken across, near (296, 287).
- Of 200 slow pairs at eight pixels on Halloween, 12 ran together, and 3 of those dropped a piece of the thread. Some did in November too. None did at nine pixels.

### For the owner to decide

README.md names both of these.

- **Should Broad bite a lip that it's nowhere near?** On Blank, with Regular, cut through (200, 200), (200, 380), (430, 380) and (430, 200). On November 28, cut from (180, 362) to (171, 401) with Broad. A plain bite is also taken from the opposite lip, about 40 pixels away across open air. On other faces it was up to 59 away. Beside a thin ribbon it can be more than a nick: 34 of 1,200 short strokes dropped flesh that would otherwise have stayed.
- **Should Fine whiskers five pixels apart depend on their height?** The ticket's case 3 leaves a thread at y = 300 and 305, and at 301 and 306. At 302 and 307 it's one slot, and nothing on the screen tells those heights apart.

### What else was tried, and held

- About 150 random steps in the browser: strokes with every blade on several days, Mirror, Undo, Redo, stencils, prods and shortcuts in mid-stroke. Seven times along the way, three days and all five portraits were the same to the pixel after a reload. Nothing panicked.
- Two tabs that cut different days at once, replacing a face in one and undoing that in the other, deleting a snapshot and bringing it back, the shortcuts with nothing focused, and a stroke with storage full, which warns.
- 160 generated faces, cut on three days with Fine or with all three blades, and aged to the end. All held together and stayed in the picture. One overlapped by 154 square pixels, just over the 150 that the tests allow their own faces.
- The whole oval cut into 76 Fine ribbons. On a busy machine the month took 20 seconds, and a wobble's frames about 280 ms.

Not tried: other browsers, a real touch screen, and a tab that's running an older page.
