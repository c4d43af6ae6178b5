// Works out each day's shape from the one before. The whole pumpkin slumps, and the soft flesh of
// the face gives way under it, shrivels and curls.
import ./body { Body, Node, Panel, corners_in }
import ./calendar { Day, last_day }
import ./flesh { Flesh }
import ./form
import ./jut { Jut }
import ./mesh { Patch, Shape }
import ./vector { Vector, mix, ramp }

const steps_in_a_day = 160
const drag = 0.045

// These are for one patch that's full of firm flesh, whose stiffness is 1.
const face_tether = 0.0006
const rim_tether = 0.02
const base_tether = 0.22
const weight = 0.055
const inward_pull = 1.6

// At their softest, flesh loses this share of its width, and a tooth bends this many radians a
// pixel.
const shrinkage = 0.06
const curvature = 0.05

pub fn shape_on(flesh: Flesh, day: Day, yesterday: Shape) -> Shape {
  claim before Body.run(body) { flesh.bends_as(body.panels, day) }

  var body = body_on(flesh, day, yesterday)
  body.run(flesh.mesh, flesh.edges, steps_in_a_day, drag)
  body.shape
}

// The flesh as the day begins: in yesterday's shape, but with today's softness and loads.
fn body_on(flesh: Flesh, day: Day, yesterday: Shape) -> Body {
  claim flesh.bends_as(result.panels, day)

  age = F64(day) / F64(last_day)
  softness = flesh.softness_on(day)
  var nodes = flesh.mesh.fresh.map(place => Node { home: slumped(place, age) })
  var panels = List<Panel>()
  for i, patch in flesh.mesh.patches {
    var corners = corners_in(flesh.mesh.fresh, patch.nodes)
    for edit corner in corners { corner = shriveled(corner, flesh.juts[i], softness[i]) }

    panel = Panel.of(patch, corners, softness[i])
    panels.push(panel)

    tether = panel.stiffness * tether_at(patch.middle())
    load = load_on(patch, flesh.juts[i], softness[i], age)
    for node in patch.nodes { nodes[node].join(panel, tether, load) }
  }

  Body.at_rest(panels, nodes, yesterday, least_gap: 0.3)
}

// Where a place would be if there were no face. `age` runs from 0 to 1 over the month.
fn slumped(place: Vector, age: F64) -> Vector {
  slump = age * mix(0.55, 1.0, age)
  across = (place.x - form.center.x) / form.radii.x
  height = (form.ground - place.y) / (2.0 * form.radii.y)

  // The crown caves in, the belly spreads, the bottom flattens, and it all leans a little.
  drop = 26.0 + height * (92.0 + 20.0 * across + 50.0 * height * ramp(across.abs(), 0.8, 0.0))
  spread = across * (12.0 + 42.0 * ramp(height, 0.95, 0.15)) + 20.0 * height * height
  lowest = max(place.y, form.ground + 4.0)
  Vector { x: place.x + spread * slump, y: min(place.y + drop * slump, lowest) }
}

fn tether_at(place: Vector) -> F64 {
  mix(mix(face_tether, rim_tether, form.rimness(place)), base_tether, form.baseness(place))
}

// The cheeks and brows bear the roof's weight, and the floor of the pumpkin pushes up under the
// chin.
fn load_on(patch: Patch, jut: Jut, softness: F64, age: F64) -> Vector {
  Vector { x, y, .. } = patch.middle()
  cheek = ramp((x - form.center.x).abs(), 40.0, 170.0)
  brow = ramp(y, 250.0, 200.0) * ramp(y, 90.0, 150.0)
  chin = (1.0 - cheek) * ramp(y, 360.0, 420.0)
  burden = (mix(0.8, 1.9, cheek) + 2.2 * brow) * ramp(y, 450.0, 340.0) - 2.4 * chin
  down = weight * age.pow(1.3) * burden * (1.0 - jut.thinness)
  Vector { y: down, z: inward_pull * softness * (0.5 + jut.thinness) } * patch.fullness()
}

// Flesh shrinks as it dries. One side of a tooth dries faster than the other, which curls it, and
// at last it rolls in toward the candle, which makes it look shorter.
fn shriveled(corner: Vector, jut: Jut, softness: F64) -> Vector {
  dried = max(softness - jut.softness_when_cut, 0.0)
  curl = curvature * dried.sqrt() * (jut.from_spine + corner.along(jut.outward))
  roll = 0.55 * ramp(dried, 0.55, 0.95)
  stretch = ((curl - roll) * jut.thinness).clamp(-0.7, 0.4)
  (corner + jut.direction * (corner.along(jut.direction) * stretch)) * (1.0 - shrinkage * softness)
}
