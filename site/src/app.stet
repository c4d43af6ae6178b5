import browser
import site
import ./brush
import ./warp
import ./lantern
import ./pumpkin { Pumpkin }
import ./stencils { Stencil }

const config = site.Config { wasm: ["site/src/pumpkin"] }

fn paint() {
  var model = Pumpkin()
  _ = model.carve(Stencil.classic.cuts())
  look = model.look(0)
  pen = brush.pen_of(document.element("canvas#lantern"))
  brush.start_scene(pen)
  lantern.paint_lantern(pen, brush.spare_pen(warp.width, warp.height), look)
  glow = brush.pen_of(document.element("canvas#glow"))
  brush.start_scene(glow)
  lantern.paint_glow(glow, look)
}

view Page() {
  <main class="dark">
    <div class="stage" on.mount={paint()}>
      <canvas
        id="lantern"
        width="840"
        height="680"
        role="img"
        aria-label="A carved pumpkin"
      ></canvas>
      <canvas id="glow" width="420" height="340" aria-hidden="true"></canvas>
    </div>
  </main>
}
