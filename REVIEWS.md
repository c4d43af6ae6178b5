# Reviews

## 2027-01-09, at 98c8e7a

Three bugs, each seen in the built page in Chromium. Points are in the pumpkin's own pixels, in a window of 1264 by 900, where those are the screen's pixels too. A slow drag moves the pointer one pixel at a time, and a quick one goes straight from corner to corner.

### Bugs, worst first

**1. A piece stays in, though the knife has gone right round it.**

- Input: on Blank, with Regular or Fine, drag slowly through (315, 250), (272, 250), (272, 310) and (315, 310). Then drag slowly through (315, 250), (358, 250), (358, 310) and (315, 310). The two strokes begin at one point and end at one point.
- Right: the box falls out. SPEC.md says that any piece cut completely free does, and README.md says "Go right round a piece and it falls out". It does fall if the same drags are quick.
- Seen: each slit stops three pixels short of where the knife was let go, and the box hangs by a thread at (315, 310).
- Fine meets this most. Of 400 generated boxes, each cut as four slow strokes from corner to corner at the scale of a window that's 1280 wide, 92 stayed in with Fine and none with Regular. So did 9 of 400 small Fine rings that ended exactly where they began.

**2. In November, Regular and Fine cut flesh that's far from the knife, and a piece that's still attached falls.**

- Input: on Blank, with Fine, drag quickly through (200, 200), (315, 380) and (430, 200), and then from (230, 232) to (310, 358). That leaves a thread between two slits, joined at both ends. Go to November 28, press Carve, and with Regular drag quickly from (236, 360) to (256, 349), which crosses the thread once.
- Right: the thread is cut where the knife crossed it, and both parts stay, since each is still joined at its other end. SPEC.md says that nothing still attached falls. README.md says that the knife cuts the flesh that's seen under it, and lets only Broad nick the other lip.
- Seen: the thread is also cut 35 pixels from the stroke, near (266, 383), and the length between the two cuts falls out.
- Stray nicks came up to 42 pixels from the knife, with Fine as well as Regular, and only on faces that have a slanting Fine slit. Most drop nothing.

**3. Fine whiskers that are eight pixels apart can run together.** This one is small.

- Input: on Blank, with Fine, drag slowly from (242, 330) to (312, 266), and from (242, 341) to (312, 277). They're 8.1 pixels apart.
- Right: a whole thread between them. README.md says that Fine cuts that are eight pixels apart always leave flesh between them.
- Seen: the thread is broken across, near (296, 287).
- Of 200 slow pairs at eight pixels on Halloween, 12 ran together, and 3 of those dropped a piece of the thread. Some did in November too. None did at nine pixels.

### For the owner to decide

README.md names both of these.

- **Should Broad bite a lip that it's nowhere near?** On Blank, with Regular, cut through (200, 200), (200, 380), (430, 380) and (430, 200). On November 28, cut from (180, 362) to (171, 401) with Broad. A plain bite is also taken from the opposite lip, about 40 pixels away across open air. On other faces it was up to 59 away. Beside a thin ribbon it can be more than a nick: 34 of 1,200 short strokes dropped flesh that would otherwise have stayed.
- **Should Fine whiskers five pixels apart depend on their height?** The ticket's case 3 leaves a thread at y = 300 and 305, and at 301 and 306. At 302 and 307 it's one slot, and nothing on the screen tells those heights apart.

### What else was tried, and held

- About 150 random steps in the browser: strokes with every blade on several days, Mirror, Undo, Redo, stencils, prods and shortcuts in mid-stroke. Seven times along the way, three days and all five portraits were the same to the pixel after a reload. Nothing panicked.
- Two tabs that cut different days at once, replacing a face in one and undoing that in the other, deleting a snapshot and bringing it back, the shortcuts with nothing focused, and a stroke with storage full, which warns.
- 160 generated faces, cut on three days with Fine or with all three blades, and aged to the end. All held together and stayed in the picture. One overlapped by 154 square pixels, just over the 150 that the tests allow their own faces.
- The whole oval cut into 76 Fine ribbons. On a busy machine the month took 20 seconds, and a wobble's frames about 280 ms.

Not tried: other browsers, a real touch screen, and a tab that's running an older page.

## 2027-01-09, a second review, at bcd29d2

Two more bugs, each seen in the built page in Chromium. The code hasn't changed since the review above, so its three bugs are still open. Points and the window are as they are there.

### Bugs, worst first

**4. If the knife is pressed before the picture has reached the date, the start of the drag is cut as a straight line, or not at all.**

- Input: on Blank, click the November 30 portrait and then Carve. About 0.7 seconds after the first click, while the pumpkin is still sinking, drag a V through (270, 320), (315, 400) and (360, 320), in 40 moves that are 8 ms apart. The moves have to be sent by the clock, as a hand's are. A script that waits for the page to take each one won't see this.
- Right: a V is cut, as it is if the picture has come to rest first. README.md says that pressing the knife brings the picture to the date at once, and that the knife cuts the flesh that's seen under it.
- Seen, three times out of three: a level slit is cut and saved from (270, 320) to (360, 320), through flesh that the knife never crossed, and the V isn't cut.
- About the first third of a second is lost. A ring of radius 25 round (315, 340) that's drawn in that time cuts nothing, so its piece stays in. One of radius 70 that takes a second comes out with a flat side. It happened with a press at 1.3 seconds, and not at 1.6.
- A slower device has it much worse. With Chromium's CPU slowed four times, the whole of that one-second ring was lost, even with a press 3.5 seconds after the click.

**5. A loop that only just stays inside the oval leaves its piece in, with no message.** This one is small.

- Input: on Blank, with Fine, drag quickly through (295, 180), (295, 112), (335, 112), (335, 180) and (295, 180). All of that is inside the oval, whose top is at y = 111.
- Right: the box falls out, as it does with Regular, or with its top at y = 113. README.md says "Drag inside the dashed oval" and "Go right round a piece and it falls out". If this counts as touching the rim, the message should say so, as it does at y = 109.
- Seen: the top side isn't cut at all, the box stays, and there's no message.
- It happens in November too, and with Regular. On Classic on November 30, drag quickly round a ring of radius 35 about (375, 305), from the top and through 24 evenly spaced corners that are rounded to whole pixels.

### For the owner to decide

- **Should a phone that's on its side be able to scroll past the picture?** At 667 by 331, once the heading has been scrolled away, the picture fills the screen but for 14 pixels at each side. A swipe up to reach the controls doesn't scroll. It cuts a slit in the face, which is saved, and Undo is out of sight below. At 844 by 340 it's the same, with 56 pixels at each side.

### What else was tried, and held

- Tabs that run three older versions, each beside today's page. None harmed the saved face. A stroke in the tab from before the blades warned that it couldn't be saved, and no older tab's stroke was kept once today's page had saved. So the loss of days and blades that README.md allows didn't happen.
- 147 steps with every blade and Mirror, spread over the month. Four days were the same to the pixel after a reload, and November 30 was after undoing and redoing them all.
- About 16,000 generated loops inside the oval on November 14 and 30, on Blank and the stencils, in a test that isn't committed. All but 14 dropped their pieces. Those were Fine loops within about a pixel of the oval, as in bug 5.
- The narrow neck that README.md names. The widest that counted as cut through was 3.6 pixels, of slanting necks with each blade.
- Spirals, a hollowed-out oval and large flaps, aged to the end. A round flap that's 370 pixels across pushes the pumpkin's bottom to the very edge of the picture.
- An emulated touch screen with a second finger down in mid-stroke, storage that's blocked altogether, the browser's Back button, forced colors, and the shortcuts with the slider focused or a snapshot open.
- Twelve deleted snapshots each had their own offer at once. An album of 300 came back whole after a reload, though from 200 on a new snapshot took about two seconds to appear.

Not tried: other browsers, and a real touch screen.
