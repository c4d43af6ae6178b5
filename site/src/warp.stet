// Stretches the skin over the mesh, wherever that has moved to. A 2D canvas can't bend a picture,
// so this fills in the pixels itself, as two triangles for each patch.
import ./cells { Owners }
import ./color { Pixel, blend, opaque, shaded }
import ./form
import ./mesh { Mesh, corner_offsets, patch_size }
import ./skin { Skin }
import ./vector { Vector, mix }

// The image is larger than the fresh pumpkin, which leaves it room to spread and sway.
pub const margin = 100
pub const width = form.width + 2 * margin
pub const height = form.height + margin

// Where a node is in the image, and where it is on the skin. The source's z is how brightly it's
// lit.
data Vertex { place: Vector, source: Vector }

// Returns four bytes for each pixel. Those that have no flesh are left clear.
pub fn warped(skin: Skin, mesh: Mesh, shape: [Vector]) -> List<u8> {
  var pixels = List.filled(width * height * 4, u8(0))
  lights = node_lights(mesh, shape)
  corner = Vector { x: F64(margin), y: F64(margin / 2) }
  for index, patch in mesh.patches {
    vertices = List.filled_by(4, i => Vertex {
      place: shape[patch.nodes[i]] + corner,
      source: patch.origin + corner_offsets[i] + Vector { z: lights[patch.nodes[i]] },
    })

    fill_triangle(edit pixels, skin, mesh.owners, index, [vertices[0], vertices[1], vertices[3]])
    fill_triangle(edit pixels, skin, mesh.owners, index, [vertices[0], vertices[3], vertices[2]])
  }

  pixels
}

// Flesh that has sunk is darker, and so is a slope that faces away from the lamp.
fn node_lights(mesh: Mesh, shape: [Vector]) -> List<F64> {
  var totals = List.filled(shape.size, 0.0), counts = List.filled(shape.size, 0.0)
  for patch in mesh.patches {
    [a, b, c, d] = patch.nodes
    down = (shape[c].z + shape[d].z - shape[a].z - shape[b].z) / (2.0 * patch_size)
    across = (shape[b].z + shape[d].z - shape[a].z - shape[c].z) / (2.0 * patch_size)
    for node in patch.nodes {
      totals[node] += 1.0 - 0.8 * down - 0.5 * across - shape[node].z * 0.006
      counts[node] += 1.0
    }
  }

  List.filled_by(shape.size, node => (totals[node] / counts[node]).clamp(0.35, 1.35))
}

fn fill_triangle(edit pixels: [u8], skin: Skin, owners: Owners, patch: Int, corners: [Vertex; 3]) {
  [a, b, c] = corners
  (first, second) = (b.place - a.place, c.place - a.place)
  area = first.across(second)
  if area.abs() < 0.01 { return }

  // How far we move on the skin for each pixel to the right, and for each pixel down.
  (to_b, to_c) = (b.source - a.source, c.source - a.source)
  rightward = (to_b * second.y - to_c * first.y) / area
  downward = (to_c * first.x - to_b * second.x) / area

  top = nearest_line(min(a.place.y, min(b.place.y, c.place.y)), height)
  bottom = nearest_line(max(a.place.y, max(b.place.y, c.place.y)), height)
  for y in top..bottom {
    (left, right) = span_at(F64(y) + 0.5, [a.place, b.place, c.place])
    var source =
      a.source + rightward * (F64(left) + 0.5 - a.place.x) + downward * (F64(y) + 0.5 - a.place.y)
    for x in left..right {
      // A patch only paints its own side of a cut.
      if owners.at(source) == patch {
        pixels.store_le32(4 * (y * width + x), pixel_at(skin, source) | opaque)
      }

      source += rightward
    }
  }
}

fn nearest_line(coordinate: F64, size: Int) -> Int { (coordinate + 0.5).to_int_clamped(0, size) }

// The pixels of a row whose middles are inside a triangle.
fn span_at(y: F64, corners: [Vector; 3]) -> (Int, Int) {
  var left = F64(width), right = 0.0
  for i, from in corners {
    to = corners[(i + 1) % 3]
    if (from.y < y) == (to.y < y) { continue }
    x = mix(from.x, to.x, (y - from.y) / (to.y - from.y))
    (left, right) = (min(left, x), max(right, x))
  }

  // Neighbors overlap by a hair, so that rounding can't leave a crack between them.
  (nearest_line(left - 1e-6, width), nearest_line(right + 1e-6, width))
}

// Blends the four pixels of the skin round a place, whose z is the light. It counts in 256ths.
fn pixel_at(skin: Skin, source: Vector) -> Pixel {
  x = (source.x * 256.0 - 128.0).to_int_clamped(0, (form.width - 2) * 256)
  y = (source.y * 256.0 - 128.0).to_int_clamped(0, (form.height - 2) * 256)
  at = (y >> 8) * form.width + (x >> 8)
  above = blend(skin[at], skin[at + 1], u32(x & 255))
  below = blend(skin[at + form.width], skin[at + form.width + 1], u32(x & 255))
  shaded(blend(above, below, u32(y & 255)), u32((source.z * 256.0 + 0.5).to_int_clamped(0, 512)))
}
