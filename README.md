# A Pumpkin Through November

Carve a face, prod it and slide the weeks forward as a firm pumpkin turns rubbery and its grin slowly folds shut.

- **Carve.** Drag inside the dashed oval. Go right round a piece and it falls out. There are four stencils, a mirror and Undo.
- **Wait.** Press play, or slide the date. Edges brown and pucker, thin teeth curl, cheeks sag, and the lips come to rest on each other.
- **Prod.** Tap to flick, or hold to press and drag. It shudders on Halloween, and wobbles for seconds a few weeks later.
- **Keep.** A portrait is taken each week, and they can be saved as a strip. Snapshot puts any moment in an album.

With a keyboard, focus the picture, move with the arrow keys and hold Space. The page lists its other shortcuts.

It's written in Stet, whose pages are experimental. It has only been tried in Chromium.

    stet run --watch    # serves it at http://127.0.0.1:8080
    stet test           # needs Chromium
    stet prove
    stet release        # writes the site to site/dist

## Where the brief was silent

- Carving happens only on Halloween. Carve takes you back there, and any cut starts the month again, along with its weekly portraits.
- The rim, outside the oval, joins the back of the pumpkin. It can't be cut, and "attached" means joined to it.
- Letting go of the knife near where the stroke began closes the loop.
- The rind keeps air out, so open air means the cuts as they were on Halloween, even once they've closed. Flesh that the air never reaches still softens a little.
- Prods and flicks leave no mark. A wobble carries on as the days pass, and ends if you go back.
- The browser keeps the face and the album. After a reload it's Halloween again, with no Undo, and the days are worked out afresh.

## The rules that it keeps

The flesh is a grid of samples, three pixels apart, and the proofs are about that grid. They cover calls that return, and don't rule out a panic.

**Any piece cut completely free falls out, and nothing still attached does** (shell.stet).
It's proved that after a cut, the flesh that stays is exactly what has a path through flesh to the rim, and that all the rest is reported as fallen. Turning a stroke into samples, and drawing the holes and the falling pieces, are only tested.

**Flesh softens according to its distance from open air** (air.stet, softness.stet).
It's proved that each sample's distance is the exact straight-line distance to the nearest air, up to 30 samples. It's also proved that everything is firm on Halloween and softer each day, that flesh nearer the air is never firmer, and that by the last day a cut edge is at least 95% mush while flesh out of the air's reach is at most 20%. That the bending and the browning follow this softness is only tested.

**Going back to an earlier day restores exactly that day's saved shape** (diary.stet, month.stet).
It's proved that within one carving's month no saved day is ever changed or lost, whatever is done to the pumpkin, and that turning back to a day gives exactly its saved shape. That the slider asks for the right day, and that the canvas then shows the same pixels, are only tested.

The physics is only tested, on the stencils and some other faces: thin teeth curl, cheeks sag, lips rest on each other, and a flick is quick at first and slow later. Contact is approximate, so edges may overlap a little where they're crushed together.

## How it's made

Everything is in site/src.

| Part | Files |
|-|-|
| The rules | grid, shell, air, softness, diary, month, and the lemmas in proofs/ |
| From strokes to outlines | face, stroke, stencils, carving, outline, form |
| The soft body | mesh, flesh, jut, body, contact, sag, wobble |
| The rind's pixels | rind, skin, warp, look |
| All of those behind one handle, as Wasm | pumpkin |
| Painting | performance, easel, lantern, scraps, scenery, brush |
| State | workbench, days, hand |
| Views | app, stage, timeline, tools, portraits, album, keys |

It uses Stet's look, icons, dialog, toasts, shortcuts and extra/undo. It leaves out extra/gestures, which is for panning and zooming, where the knife needs every point of one pointer. It leaves out extra/zoomable, since a snapshot already opens at about its full size, and tooltips, since every button but play has its words on it.
