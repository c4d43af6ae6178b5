// A soft body. Each patch pulls its corners back to its own shape, and edges that meet push apart.
// Time is counted in steps. Both the slow sag of the month and the wobble of a flick are run by
// this.
import ./contact { Contact, Edge, find_contacts }
import ./mesh { Mesh, Patch, Pin, Shape, patch_size }
import ./vector { Vector, mix }

const steps_between_searches = 10

// At this speed, two edges can't pass through each other unseen between one search and the next.
const top_speed = contact.sight / F64(2 * steps_between_searches)

// A dome resists being pushed in, which keeps a dent from spreading far.
const dome = 0.02

// A patch is crushed when the squares of its corners' distances from their places add up to this.
const crushed = 150.0

// How a patch wants to lie. Its corners are measured from its middle. However soft it is, it's as
// stiff as `bulk` once it's crushed, which keeps it from turning inside out.
pub data Panel { nodes: [Int; 4], corners: [Vector; 4], stiffness: F64, bulk: F64 }

// `softness` is from 0 to 1. A sliver counts as a good part of a patch, or a thread of flesh would
// stretch like gum.
pub fn Panel.of(patch: Patch, corners: [Vector; 4], softness: F64) -> Panel {
  bulk = max(patch.fullness(), 0.6)
  Panel { nodes: patch.nodes, corners, stiffness: bulk * (-2.6 * softness).exp(), bulk }
}

// The shell is curved, and has a back that we don't simulate. A tether to `home` stands in for
// those.
pub data Node { home: Vector, mass: F64 = 0.0, tether: F64 = 0.0, load: Vector = Vector {} }

// Gives a node its quarter of a panel's tether and load. It gets all of the panel's bulk as mass,
// since any less would make the steps unstable.
pub fn Node.join(edit self, panel: Panel, tether: F64, load: Vector = Vector {}) {
  @mass += panel.bulk
  @tether += tether / 4.0
  @load += load / 4.0
}

fn Node.force_at(self, place: Vector) -> Vector {
  to_home = @home - place
  @load + to_home * @tether + Vector { z: to_home.z * @mass * dome }
}

pub data Body {
  panels: List<Panel>,
  nodes: List<Node>,
  shape: Shape,
  velocities: List<Vector>,
  // How close two edges may come.
  least_gap: F64,
}

pub fn Body.at_rest(
  take panels: List<Panel>,
  take nodes: List<Node>,
  shape: Shape,
  least_gap: F64 = 0.0,
) -> Body {
  Body { panels, nodes, shape, velocities: shape.map(_ => Vector {}), least_gap }
}

// `drag` is the share of its speed that a node loses in each step.
pub fn Body.run(edit self, mesh: Mesh, edges: [Edge], steps: Int, drag: F64) {
  var contacts = List<Contact>()
  for step in 0..steps {
    if step % steps_between_searches == 0 { contacts = find_contacts(edges, mesh.fresh, @shape) }
    var forces = List.filled_by(@nodes.size, i => @nodes[i].force_at(@shape[i]))
    for panel in @panels { panel.pull(@shape, edit forces) }
    for i, edit velocity in @velocities {
      velocity = (velocity + forces[i] / @nodes[i].mass) * (1.0 - drag)
      if velocity.along(velocity) > top_speed * top_speed {
        velocity *= top_speed / velocity.length()
      }
    }

    for contact in contacts { @keep_apart(contact) }
    for i, edit place in @shape { place += @velocities[i] }
  }
}

fn Panel.pull(self, shape: [Vector], edit forces: [Vector]) {
  places = [shape[@nodes[0]], shape[@nodes[1]], shape[@nodes[2]], shape[@nodes[3]]]
  middle = (places[0] + places[1] + places[2] + places[3]) / 4.0

  // Turning costs nothing, so we first find the turn that best fits the corners to where they are.
  var fit = Vector {}
  for i in 0..4 {
    fit += Vector {
      x: @corners[i].along(places[i] - middle),
      y: @corners[i].across(places[i] - middle),
    }
  }

  turn = fit.direction()
  var misfits = [Vector {}; 4], strain = 0.0
  for i in 0..4 {
    misfits[i] = middle + @corners[i].turned_by(turn) - places[i]
    strain += misfits[i].along(misfits[i])
  }

  stiffness = mix(@stiffness, @bulk, min(strain / crushed, 1.0))
  for i in 0..4 { forces[@nodes[i]] += misfits[i] * stiffness }

  // Flesh keeps its area, and so it bulges when it's squashed.
  (falling, rising) = (places[3] - places[0], places[2] - places[1])
  lost_area =
    ((@corners[3] - @corners[0]).across(@corners[2] - @corners[1]) - falling.across(rising)) / 2.0
  pressure = stiffness * lost_area / (4.0 * patch_size * patch_size)
  forces[@nodes[0]] -= rising.turned_left() * pressure
  forces[@nodes[3]] += rising.turned_left() * pressure
  forces[@nodes[1]] += falling.turned_left() * pressure
  forces[@nodes[2]] -= falling.turned_left() * pressure
}

// Gives both sides of a contact a push that stops them from overlapping after this step. An overlap
// that's already there is eased out over several steps, or the two would spring apart.
fn Body.keep_apart(edit self, contact: Contact) {
  room = contact.gap(@shape) - @least_gap
  overrun = -contact.gap(@velocities) - max(room, room * 0.1)
  if overrun <= 0.0 { return }
  push = contact.outward
    * (overrun / (@lightness(contact.tip) + max(@lightness(contact.from), @lightness(contact.to))))
  @shove(contact.tip, push)
  @shove(contact.from, push * (contact.share - 1.0))
  @shove(contact.to, push * -contact.share)
}

// How much a pin's velocity changes for a shove of 1.
fn Body.lightness(self, pin: Pin) -> F64 {
  var total = 0.0
  for i in 0..4 {
    total += pin.weights[i] * pin.weights[i] / @nodes[pin.nodes[i]].mass
  }

  total
}

fn Body.shove(edit self, pin: Pin, push: Vector) {
  for i in 0..4 {
    @velocities[pin.nodes[i]] += push * (pin.weights[i] / @nodes[pin.nodes[i]].mass)
  }
}

// The corners of a patch in some shape, measured from its middle.
pub fn corners_in(shape: [Vector], nodes: [Int; 4]) -> [Vector; 4] {
  middle = (shape[nodes[0]] + shape[nodes[1]] + shape[nodes[2]] + shape[nodes[3]]) / 4.0
  [
    shape[nodes[0]] - middle,
    shape[nodes[1]] - middle,
    shape[nodes[2]] - middle,
    shape[nodes[3]] - middle,
  ]
}
