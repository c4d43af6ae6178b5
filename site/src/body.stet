// A soft body. Each patch pulls its corners back to its own shape, and edges that meet push apart.
// Time is counted in steps. Both the slow sag of the month and the wobble of a flick are run by
// this.
import ./contact { Contact, Edge, find_contacts }
import ./mesh { Mesh, Pin, Shape, patch_size }
import ./vector { Vector }

const steps_between_searches = 12

// How a patch wants to lie. Its corners are measured from its middle.
pub data Panel { nodes: [Int; 4], corners: [Vector; 4], stiffness: F64 }

// The shell is curved, and has a back that we don't simulate. A tether to `home` stands in for
// those. A step is only stable if the mass is at least about the stiffness of the node's panels and
// tether.
pub data Node { mass: F64, home: Vector, tether: F64, load: Vector = Vector {} }

pub data Body {
  panels: List<Panel>,
  nodes: List<Node>,
  shape: Shape,
  velocities: List<Vector>,
  // How close two edges may come.
  least_gap: F64,
}

// `drag` is the share of its speed that a node loses in each step.
pub fn Body.run(edit self, mesh: Mesh, edges: [Edge], steps: Int, drag: F64) {
  var contacts = List<Contact>()
  for step in 0..steps {
    if step % steps_between_searches == 0 { contacts = find_contacts(edges, mesh.fresh, @shape) }
    var forces = List.filled_by(
      @nodes.size,
      i => @nodes[i].load + (@nodes[i].home - @shape[i]) * @nodes[i].tether,
    )
    for panel in @panels { panel.pull(@shape, edit forces) }
    for i, edit velocity in @velocities {
      velocity = (velocity + forces[i] / @nodes[i].mass) * (1.0 - drag)
    }

    for contact in contacts { @keep_apart(contact) }
    for i, edit place in @shape { place += @velocities[i] }
  }
}

fn Panel.pull(self, shape: [Vector], edit forces: [Vector]) {
  places = [shape[@nodes[0]], shape[@nodes[1]], shape[@nodes[2]], shape[@nodes[3]]]
  middle = (places[0] + places[1] + places[2] + places[3]) / 4.0

  // Turning costs nothing, so we first find the turn that best fits the corners to where they are.
  var fit = Vector {}
  for i in 0..4 {
    fit += Vector {
      x: @corners[i].along(places[i] - middle),
      y: @corners[i].across(places[i] - middle),
    }
  }

  turn = fit.direction()
  for i in 0..4 {
    forces[@nodes[i]] += (middle + @corners[i].turned_by(turn) - places[i]) * @stiffness
  }

  // Flesh keeps its area, and so it bulges when it's squashed.
  (falling, rising) = (places[3] - places[0], places[2] - places[1])
  lost_area =
    ((@corners[3] - @corners[0]).across(@corners[2] - @corners[1]) - falling.across(rising)) / 2.0
  pressure = @stiffness * lost_area / (4.0 * patch_size * patch_size)
  forces[@nodes[0]] -= rising.turned_left() * pressure
  forces[@nodes[3]] += rising.turned_left() * pressure
  forces[@nodes[1]] += falling.turned_left() * pressure
  forces[@nodes[2]] -= falling.turned_left() * pressure
}

// Gives both sides of a contact a push that stops them from overlapping after this step. An overlap
// that's already there is eased out over several steps, or the two would spring apart.
fn Body.keep_apart(edit self, contact: Contact) {
  room = contact.gap(@shape) - @least_gap
  overrun = -contact.gap(@velocities) - max(room, room * 0.1)
  if overrun <= 0.0 { return }
  push = contact.outward
    * (overrun / (@lightness(contact.tip) + max(@lightness(contact.from), @lightness(contact.to))))
  @shove(contact.tip, push)
  @shove(contact.from, push * (contact.share - 1.0))
  @shove(contact.to, push * -contact.share)
}

// How much a pin's velocity changes for a shove of 1.
fn Body.lightness(self, pin: Pin) -> F64 {
  var total = 0.0
  for i in 0..4 {
    total += pin.weights[i] * pin.weights[i] / @nodes[pin.nodes[i]].mass
  }

  total
}

fn Body.shove(edit self, pin: Pin, push: Vector) {
  for i in 0..4 {
    @velocities[pin.nodes[i]] += push * (pin.weights[i] / @nodes[pin.nodes[i]].mass)
  }
}

// The corners of a patch in some shape, measured from its middle.
pub fn corners_in(shape: [Vector], nodes: [Int; 4]) -> [Vector; 4] {
  middle = (shape[nodes[0]] + shape[nodes[1]] + shape[nodes[2]] + shape[nodes[3]]) / 4.0
  [
    shape[nodes[0]] - middle,
    shape[nodes[1]] - middle,
    shape[nodes[2]] - middle,
    shape[nodes[3]] - middle,
  ]
}
