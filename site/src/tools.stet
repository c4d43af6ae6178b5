// The controls for carving and prodding.
import icons { Icon }
import ./blade { Blade }
import ./days
import ./hand { Tool }
import ./stencils { Stencil }
import ./vector { Vector }
import ./workbench

live hint = match hand.tool {
  :knife if days.today == 0 => "Drag inside the oval to cut. Go right round a piece and it falls out. Then slide the days forward."
  :knife => "Drag inside the oval to cut. Go right round a piece and it falls out. Earlier days stay as they were."
  :finger if days.today == 0 =>
    "Tap to flick it, or hold to press and drag. It’s firm tonight, so try again in a few weeks."
  :finger =>
    "Tap to flick it, or hold to press and drag. You can carve it today too, or on any other day."
}

pub view Tools() {
  <section aria-label="Tools">
    <div class="tools">
      <ToolButton tool={:knife}><Icon name={icons.slice}/>"Carve"</ToolButton>
      <ToolButton tool={:finger}><Icon name={icons.pointer}/>"Prod"</ToolButton>
    </div>
    <p class="hint">{@hint}</p>
    <div class="edits">
      if hand.tool == :knife {
        <Blades/>
        <KnifeButtons/>
      } else {
        <button class="flick" on.click={hand.flick_the_side()}>
          <Icon name={icons.vibrate}/>"Give it a flick"
        </button>
      }
    </div>
  </section>
  <section aria-labelledby="faces-heading">
    <h2 id="faces-heading">"Start a new pumpkin"</h2>
    <div class="faces">
      <FaceButton label="Blank" holes={[]} on.choose={hand.start_with([])}/>
      for stencil in Stencil.all {
        <FaceButton
          label={stencil.label}
          holes={stencil.holes()}
          on.choose={hand.start_with(stencil.cuts())}
        />
      }
    </div>
  </section>
}

view ToolButton(tool: Tool, children: view()) {
  <button class="tool" aria-pressed={hand.tool == tool} on.click={hand.choose(tool)}>
    children()
  </button>
}

view Blades() {
  <div class="blades segmented" role="group" aria-label="Blade">
    for blade in Blade.all {
      <button aria-pressed={hand.blade == blade} on.click={hand.choose_blade(blade)}>
        <span class="kerf" style.width="{2.0 * blade.radius}px"></span>{blade.label}
      </button>
    }
  </div>
}

view KnifeButtons() {
  <button aria-pressed={hand.is_mirrored} on.click={hand.toggle_mirror()}>
    <Icon name={icons.flip_vertical_2}/>"Mirror"
  </button>
  <button disabled={not workbench.can_undo} on.click={hand.undo()}>
    <Icon name={icons.undo_2}/>"Undo"
  </button>
  <button disabled={not workbench.can_redo} on.click={hand.redo()}>
    <Icon name={icons.redo_2}/>"Redo"
  </button>
}

view FaceButton(label: Str, holes: List<List<Vector>>, on.choose) {
  <button class="plain face" on.click={on.choose()}>
    <svg viewBox="-280 -270 560 500" aria-hidden="true">
      <rect x="-22" y="-268" width="44" height="80" rx="14" fill="#77793a"/>
      <rect x="-270" y="-210" width="540" height="430" rx="205" fill="#e0701a"/>
      for i, hole in holes key i {
        <polygon
          points={hole.map(point => "{point.x.round()},{point.y.round()}").join(" ")}
          fill="#261008"
        />
      }
    </svg>
    {label}
  </button>
}
