// The controls for carving.
import icons { Icon }
import ./stencils { Stencil }
import ./vector { Vector }
import ./workbench

pub view Tools() {
  <section aria-labelledby="faces-heading">
    <h2 id="faces-heading">"Start a new pumpkin"</h2>
    <div class="faces">
      <FaceButton label="Blank" holes={[]} on.choose={workbench.start_with([])}/>
      for stencil in Stencil.all {
        <FaceButton
          label={stencil.label}
          holes={stencil.holes()}
          on.choose={workbench.start_with(stencil.cuts())}
        />
      }
    </div>
  </section>
  <div class="edits">
    <button aria-pressed={workbench.is_mirrored} on.click={workbench.toggle_mirror()}>
      <Icon name={icons.flip_horizontal_2}/>"Mirror"
    </button>
    <button disabled={not workbench.can_undo} on.click={workbench.undo_cut()}>
      <Icon name={icons.undo_2}/>"Undo"
    </button>
    <button disabled={not workbench.can_redo} on.click={workbench.redo_cut()}>
      <Icon name={icons.redo_2}/>"Redo"
    </button>
  </div>
}

view FaceButton(label: Str, holes: List<List<Vector>>, on.choose) {
  <button class="plain face" on.click={on.choose()}>
    <svg viewBox="-280 -270 560 500" aria-hidden="true">
      <rect x="-22" y="-268" width="44" height="80" rx="14" fill="#77793a"/>
      <rect x="-270" y="-210" width="540" height="430" rx="205" fill="#e0701a"/>
      for i, hole in holes key i {
        <polygon
          points={hole.map(point => "{point.x.round()},{point.y.round()}").join(" ")}
          fill="#261008"
        />
      }
    </svg>
    {label}
  </button>
}
