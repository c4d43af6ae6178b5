# A Pumpkin Through November

Carve a face, prod it and slide the weeks forward as a firm pumpkin turns rubbery and its grin slowly folds shut.

- **Carve.** Drag inside the dashed oval. Go right round a piece and it falls out. There are four stencils, a mirror and Undo.
- **Wait.** Press play, or slide the date. Edges brown and pucker, thin teeth curl, cheeks sag, and the lips come to rest on each other.
- **Prod.** Tap to flick, or hold to press and drag. It shudders on Halloween, and wobbles for seconds a few weeks later.
- **Keep.** A portrait is taken each week, and they can be saved as a strip. Snapshot puts any moment in an album.

With a keyboard, focus the picture, move with the arrow keys and hold Space. The page lists its other shortcuts.

It's written in Stet, whose pages are experimental. It has only been tried in Chromium.

    stet run --watch    # serves it at http://127.0.0.1:8080
    stet test           # needs Chromium
    stet prove
    stet release        # writes the site to site/dist

## Questions for the owner

The brief doesn't settle these. Each says what's built, and then the other choice.

- **Should a face outlast being replaced?** Choosing a stencil or Blank and then reloading loses it, since only the latest face is kept. The page could keep earlier ones.
- **Should the last strokes outlast a crash?** A browser that's killed can lose up to a minute of carving. Stet's `:unsent` storage would keep them, but saved faces would have to be moved there.
- **Should the weekly portraits be stored?** A reload or any stroke in the oval clears them, even a stroke that only crosses a hole. They could go in the album.
- **Should deleting a snapshot ask first?** It's one press, with no Undo.
- **Should the keyboard cut curves?** It moves ten pixels at a time, across or down, so a slant comes out as stairs. Shift could take small steps.
- **Should a loop close by itself?** It does if it ends within 26 pixels of its start, so a flap with a narrower neck falls out unless it's cut in two strokes. The gap could be smaller.
- **Should the rim be cut?** A loop that strays outside the oval stays attached there. The oval could be larger.
- **Should a shut mouth keep the air out?** It goes on softening as if it were open. The distances could be measured again each day.
- **Is a little overlap acceptable?** See the physics, below. More contact passes would lessen it, and slow every step.

## Where the brief was silent

- Carving happens only on Halloween. Carve takes you back there, and any stroke inside the oval starts the month again, along with its weekly portraits. One that stays clear of the oval does nothing.
- The rim, outside the oval, joins the back of the pumpkin. It can't be cut, and "attached" means joined to it.
- Letting go of the knife near where the stroke began closes the loop.
- The rind keeps air out, so open air means the cuts as they were on Halloween, even once they've closed. Flesh that the air never reaches still softens a little.
- A thin tooth curls toward the middle of the face. One that's in the middle, or that points sideways, may go either way.
- Prods and flicks leave no mark, and a touch that misses does nothing. A wobble carries on as the days pass, and ends if you go back.
- The picture takes a moment to catch up with the slider, and a snapshot has the picture's date.
- The browser keeps the face and the album. After a reload it's Halloween again, with no Undo, and the days are worked out afresh.

## The rules that it keeps

The flesh is a grid of samples, three pixels apart, and the proofs are about that grid. They run from the cuts and the day that the controls ask for, to the outlines and pixels that are handed over to be painted. They cover calls that return, and don't rule out a panic. The controls and the canvas are only tested, in Chromium.

**Any piece cut completely free falls out, and nothing still attached does** (shell.stet, carving.stet, performance.stet).

- Proved: the knife takes exactly the samples within its radius of a cut, apart from the rim. The flesh that stays is exactly what then has a path through flesh to the rim, whether the cuts are made one by one or all at once. A cut's pieces are traced from exactly the rest.
- Proved: once the picture is at rest, its pumpkin has had all of this face's cuts and no others. No piece of an old pumpkin goes on falling over a new one.
- Only tested: turning a drag into cuts, measuring the distance to a cut, and that a closed loop leaves no gap in the samples. So are tracing the outlines, that the mesh holds together wherever the flesh does, and that the pieces are seen to fall.

**Flesh softens according to its distance from open air** (air.stet, softness.stet, flesh.stet, sag.stet, wobble.stet).

- Proved: each sample's distance is the exact straight-line distance to this carving's nearest air, up to 30 samples.
- Proved: every sample is firm on Halloween and softer each day, and one that's nearer the air is never firmer. By the last day a cut edge is at least 95% mush, while flesh out of the air's reach is at most 20%.
- Proved: in both the daily sag and a wobble, each patch of the mesh is given the mean softness of its samples on that day. The rind that's shown is worked out from the same distances, for that day.
- Only tested: which samples make up a patch, that the two halves of a mirrored face soften alike, that a softer patch bends, shrinks and sinks more, and that softer rind is browner.

**Going back to an earlier day restores exactly that day's saved shape** (diary.stet, month.stet, pumpkin.stet, performance.stet).

- Proved: the month is always that of the face as it is now. Only cutting or starting over discards the saved days, and nothing ever changes one. Each follows from the flesh and the day before alone, so no prod leaves a mark.
- Proved: turning back to a day ends any wobble, and gives exactly its saved shape. Whenever the picture comes to rest, it was last painted from the saved shape and the rind of the day that's asked for. A weekly portrait is painted from its own day's, and the strip takes the portraits in order.
- Only tested: that the slider asks for the right day, that the picture does come to rest, the shapes between two days, stretching the rind and the outlines over a shape, and that the canvas then shows the same pixels. So are a snapshot's date, and where each portrait is drawn on the strip.

**The physics is only tested.** Straight, thin teeth curl wherever they are and whichever way they point, cheeks sag, lips rest on each other, and a flick is quick at first and slow later. The stencils, generated scribbles, thin ribbons and flaps on a narrow hinge are all aged to the last day. The scribbles and flaps are shaken there too, and have to hold together and stay in the picture. Contact is approximate, so edges may overlap a little where they're crushed together, most of all in a stack of ribbons that are only a few pixels thick.

## How it's made

Everything is in site/src.

| Part | Files |
|-|-|
| The rules | grid, shell, air, softness, diary, month, and the lemmas in proofs/ |
| From strokes to outlines | face, stroke, stencils, carving, outline, form |
| The soft body | mesh, flesh, jut, body, contact, sag, wobble |
| The rind's pixels | rind, skin, warp, look |
| All of those behind one handle, as Wasm | pumpkin |
| Painting | performance, easel, lantern, scraps, scenery, brush |
| State | workbench, days, hand |
| Views | app, stage, timeline, tools, portraits, album, keys |

It uses Stet's look, icons, dialog, toasts, shortcuts and extra/undo. It leaves out extra/gestures, which is for panning and zooming, where the knife needs every point of one pointer. It leaves out extra/zoomable, since a snapshot already opens at about its full size, and tooltips, since every button but play has its words on it.
