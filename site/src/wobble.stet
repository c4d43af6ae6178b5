// What a prod or a flick does. The body's resting shape is the day's saved shape, so that's where
// it ends up, and the wobble is then thrown away.
import ./body { Body, Node, Panel, corners_in }
import ./calendar { Day, last_day }
import ./flesh { Flesh }
import ./form
import ./mesh { Mesh, Shape }
import ./vector { Vector, mix, ramp }

// A finger that went down at one place, and has been dragged by `pull` since.
pub data Prod { at: Vector, pull: Vector = Vector {} }

pub data Flick { at: Vector, direction: Vector }

const fingertip_radius = 48.0
const finger_grip = 0.009
const longest_pull = 56.0
const flick_radius = 130.0

// In pixels a second.
const flick_speed = 420.0

// A wobble is over after this many of its decay times.
const decays_to_rest = 4.5

pub type Wobble {
  pub readonly body: Body,
  pub readonly rest: Shape,
  // Each node's tether when there's no finger on it.
  tethers: List<F64>,
  // Rubbery flesh is slower than firm flesh, which we get by taking fewer steps.
  steps_a_second: F64,
  decay_seconds: F64,
  seconds_untouched: F64 = 0.0,
}
  // Nothing that's done to it changes how soft it is, or where it will come to rest.
  claim every method {
    identical(@body.panels, (old self).body.panels) and identical(@rest, old @rest)
  }

pub fn Wobble.new(flesh: Flesh, day: Day, rest: Shape) -> Wobble {
  claim flesh.bends_as(result.body.panels, day) and identical(result.rest, rest)

  softness = flesh.softness_on(day)
  var nodes = rest.map(home => Node { home }), panels = List<Panel>()
  for i, patch in flesh.mesh.patches {
    panel = Panel.of(patch, corners_in(rest, patch.nodes), softness[i])
    panels.push(panel)
    tether = panel.stiffness * mix(0.0012, 0.2, form.baseness(patch.middle()))
    for node in patch.nodes { nodes[node].join(panel, tether) }
  }

  age = F64(day) / F64(last_day)
  Wobble {
    // Lips that are at rest get a little slack, or they'd never be quite still.
    body: Body.at_rest(panels, nodes, rest, least_gap: -0.3),
    rest,
    tethers: nodes.map(node => node.tether),
    steps_a_second: 1.0 / mix(1.0 / 3000.0, 1.0 / 900.0, age),
    decay_seconds: mix(0.11, 1.1, age),
  }
}

// Carries on from where an earlier day's wobble had got to. There may have been cuts in between, so
// that each has a mesh of its own.
pub fn Wobble.take_over(edit self, earlier: Wobble, its_mesh: Mesh, mesh: Mesh) {
  places = its_mesh.hand_on(earlier.body.shape, mesh)
  homes = its_mesh.hand_on(earlier.rest, mesh)
  velocities = its_mesh.hand_on(earlier.body.velocities, mesh)
  for node, home in @rest {
    @body.shape[node] = home + places[node] - homes[node]
    @body.velocities[node] = velocities[node] * (earlier.steps_a_second / @steps_a_second)
  }

  @seconds_untouched = earlier.seconds_untouched
}

pub fn Wobble.flick(edit self, flick: Flick) {
  @seconds_untouched = 0.0
  for node, home in @rest {
    height = max(form.ground - home.y, 0.0) / (2.0 * form.radii.y)
    local = (flick.direction + Vector { z: 0.8 }) * nearness(home, flick.at, flick_radius)
    kick = (local * ramp(height, 0.0, 0.2) + flick.direction * (0.5 * height)) * flick_speed

    // Most of the old speed is lost, so that flicks in rhythm can't shake it to pieces.
    @body.velocities[node] = @body.velocities[node] * 0.25 + kick / @steps_a_second
  }
}

pub fn Wobble.advance(edit self, flesh: Flesh, prod: Prod?, seconds: F64) {
  @seconds_untouched = if prod is none { @seconds_untouched + seconds } else { 0.0 }

  // The same spring does more in a step that lasts longer.
  grip = finger_grip * (900.0 / @steps_a_second).pow(1.7)
  for i, edit node in @body.nodes {
    (node.tether, node.load) = (@tethers[i], Vector {})
    if prod is some(finger) { finger.take_hold_of(edit node, grip) }
  }

  // A finger that's resting on the flesh stills it.
  decay = if prod is none { @decay_seconds } else { 0.09 }
  steps = (seconds * @steps_a_second).round().to_int_clamped(1, 200)
  @body.run(flesh.mesh, flesh.edges, steps, 2.0 / (decay * @steps_a_second))
}

// A finger presses in, and either puckers the rind toward itself or drags it along. It's a spring
// and not a steady force, so that however soft the flesh is, it never runs ahead of the finger.
fn Prod.take_hold_of(self, edit node: Node, grip: F64) {
  drag = @pull.direction() * min(@pull.length(), longest_pull)
  pucker =
    Vector { x: @at.x - node.home.x, y: @at.y - node.home.y } * (1.0 - drag.length() / longest_pull)
  spring = grip * node.mass * nearness(node.home, @at, fingertip_radius)
  node.tether += spring
  node.load = (drag + pucker + Vector { z: 260.0 }) * spring
}

fn nearness(a: Vector, b: Vector, radius: F64) -> F64 {
  (-((a - b).length() / radius).powi(2)).exp()
}

pub fn Wobble.is_over(self) -> Bool { @seconds_untouched >= decays_to_rest * @decay_seconds }

// The last of the movement is faded out, so that there's no jump when the wobble is thrown away.
pub fn Wobble.shape(self) -> Shape {
  fade = ramp(@seconds_untouched / @decay_seconds, decays_to_rest, decays_to_rest - 1.5)
  List.filled_by(@rest.size, node => @rest[node] + (@body.shape[node] - @rest[node]) * fade)
}
