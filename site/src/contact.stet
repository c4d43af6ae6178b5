// Finds where the edges of the holes are about to meet, so that a lip can rest on a lip.
import ./mesh { Mesh, Pin }
import ./outline { Outline }
import ./vector { Vector }

// Edges that are further apart than this can't meet before we next look.
pub const sight = 9.0

// Edges that have just met are never further through each other than this.
const deepest_overlap = 2.0

// A short, straight stretch of a hole's edge, with the flesh on its right.
pub data Edge { from: Pin, to: Pin }

// The start of one edge, and the point of another that it faces.
pub data Contact { tip: Pin, from: Pin, to: Pin, share: F64, outward: Vector }

pub fn edges_of(mesh: Mesh, holes: [Outline]) -> List<Edge> {
  holes.flat_map(hole => {
    pins = hole.points.chunks(2).map(pair => mesh.pin(pair[0]))
    List.filled_by(pins.size, i => Edge { from: pins[i], to: pins[(i + 1) % pins.size] })
  })
}

// Where an edge is in some shape.
data Segment { edge: Int, from: Vector, to: Vector, outward: Vector }

fn segment_of(edges: [Edge], edge: Int, shape: [Vector]) -> Segment {
  (from, to) = (edges[edge].from.place_in(shape), edges[edge].to.place_in(shape))
  Segment { edge, from, to, outward: (to - from).direction().turned_left() }
}

// For each edge, the nearest one that faces it, if any is in sight.
pub fn find_contacts(edges: [Edge], fresh: [Vector], shape: [Vector]) -> List<Contact> {
  var segments = List.filled_by(edges.size, edge => segment_of(edges, edge, shape))
  segments.sort_by(segment => segment.from.x)

  var contacts = List<Contact>(), first = 0
  for tip in segments {
    while segments[first].from.x < tip.from.x - 2.0 * sight { first += 1 }
    var nearest: Segment? = none, least_distance = sight
    for other in segments[first..] {
      if other.from.x > tip.from.x + 2.0 * sight { break }
      if (other.from.y - tip.from.y).abs() > 2.0 * sight
          or other.outward.along(tip.outward) > -0.1 {
        continue
      }

      distance = tip.from.distance_to_segment(other.from, other.to)
      if distance < least_distance and could_meet(edges, fresh, tip, other) {
        (nearest, least_distance) = (other, distance)
      }
    }

    if nearest is some(other) and contact_between(edges, tip, other) is some(contact) {
      contacts.push(contact)
    }
  }

  contacts
}

// The two sides of a thin tooth are close, and point opposite ways, but there's flesh between them.
// They mustn't be taken for lips that have passed through each other. Nor must the far sides of two
// thin ribbons, which may have started a long way apart and slid alongside each other since.
fn could_meet(edges: [Edge], fresh: [Vector], tip: Segment, other: Segment) -> Bool {
  as_carved = segment_of(edges, other.edge, fresh)
  offset = edges[tip.edge].from.place_in(fresh) - as_carved.from
  if offset.along(as_carved.outward) > 1.0 { return true }
  offset.length() > 3.0 * sight and (tip.from - other.from).along(other.outward) > -deepest_overlap
}

fn contact_between(edges: [Edge], tip: Segment, other: Segment) -> Contact? {
  span = other.to - other.from
  share = (tip.from - other.from).along(span) / span.along(span)
  if not (-0.3 <= share <= 1.3) { return none }
  Edge { from, to } = edges[other.edge]
  Contact {
    tip: edges[tip.edge].from,
    from,
    to,
    share: share.clamp(0.0, 1.0),
    outward: other.outward,
  }
}

// The width of the air between the two. It's negative if they overlap. Given the nodes' velocities,
// this is how fast that's growing.
pub fn Contact.gap(self, shape: [Vector]) -> F64 {
  facing = @from.place_in(shape) * (1.0 - @share) + @to.place_in(shape) * @share
  (@tip.place_in(shape) - facing).along(@outward)
}
