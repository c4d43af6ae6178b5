fn pin_at(node: Int) -> Pin { Pin { nodes: [node; 4], weights: [1.0, 0.0, 0.0, 0.0] } }

// An upper lip at a height of 0, and a lower one that's `gap` below it and `along` to the right.
fn lips(along: F64, gap: F64) -> List<Vector> {
  [Vector { x: 6.0 }, Vector {}, Vector { x: along, y: gap }, Vector { x: along + 6.0, y: gap }]
}

// Whether two edges that were carved at one offset are held apart, now that they're face to face.
fn are_held_apart(carved_along: F64, carved_gap: F64, gap: F64) -> Bool {
  edges = [Edge { from: pin_at(0), to: pin_at(1) }, Edge { from: pin_at(2), to: pin_at(3) }]
  not find_contacts(edges, lips(carved_along, carved_gap), lips(0.0, gap)).is_empty()
}

test are_held_apart {
  // Lips that are out of sight, that are closing, and that have been crushed into each other.
  0.0, 30.0, 10.0   => false
  0.0, 30.0, 3.0    => true
  0.0, 30.0, -4.0   => true

  // The two sides of a thin tooth.
  0.0, -4.0, -4.0   => false

  // A tooth that has curled round to an edge that it didn't face.
  60.0, -10.0, 3.0  => true
  60.0, -10.0, -1.0 => true

  // The far sides of two ribbons that have slid alongside each other.
  60.0, -10.0, -5.0 => false
}
