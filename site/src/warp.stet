// Stretches the skin over the mesh, wherever that has moved to. A 2D canvas can't bend a picture,
// so this fills in the pixels itself, as two triangles for each patch.
import ./color { Color }
import ./form
import ./mesh { Mesh, corner_offsets, patch_size }
import ./skin { Skin }
import ./vector { Vector }

// The image is larger than the fresh pumpkin, which leaves it room to spread and sway.
pub const margin = 100
pub const width = form.width + 2 * margin
pub const height = form.height + margin

// Where a node is in the image, where it is on the skin, and how brightly it's lit.
data Vertex { place: Vector, source: Vector }

// Returns four bytes for each pixel. Those that have no flesh are left clear.
pub fn warped(skin: Skin, mesh: Mesh, shape: [Vector]) -> List<u8> {
  var pixels = List.filled(width * height * 4, u8(0))
  lights = node_lights(mesh, shape)
  corner = Vector { x: F64(margin), y: F64(margin / 2) }
  for index, patch in mesh.patches {
    vertices = List.filled_by(4, i => Vertex {
      place: shape[patch.nodes[i]] + corner,
      source: patch.origin + corner_offsets[i] + Vector { z: lights[patch.nodes[i]] },
    })

    fill_triangle(edit pixels, skin, mesh.owners, index, [vertices[0], vertices[1], vertices[3]])
    fill_triangle(edit pixels, skin, mesh.owners, index, [vertices[0], vertices[3], vertices[2]])
  }

  pixels
}

// Flesh that has sunk is darker, and so is a slope that faces away from the lamp.
fn node_lights(mesh: Mesh, shape: [Vector]) -> List<F64> {
  var totals = List.filled(shape.size, 0.0), counts = List.filled(shape.size, 0.0)
  for patch in mesh.patches {
    [a, b, c, d] = patch.nodes
    down = (shape[c].z + shape[d].z - shape[a].z - shape[b].z) / (2.0 * patch_size)
    across = (shape[b].z + shape[d].z - shape[a].z - shape[c].z) / (2.0 * patch_size)
    for node in patch.nodes {
      totals[node] += 1.0 - 0.8 * down - 0.5 * across - shape[node].z * 0.006
      counts[node] += 1.0
    }
  }

  List.filled_by(shape.size, node => (totals[node] / counts[node]).clamp(0.35, 1.35))
}

fn fill_triangle(edit pixels: [u8], skin: Skin, owners: [Int], patch: Int, corners: [Vertex; 3]) {
  [a, b, c] = corners
  (first, second) = (b.place - a.place, c.place - a.place)
  area = first.across(second)
  if area.abs() < 0.01 { return }

  (left, right) = span(a.place.x, b.place.x, c.place.x, width)
  (top, bottom) = span(a.place.y, b.place.y, c.place.y, height)
  (first_weight, second_weight) = (second.turned_left() / area, first.turned_left() / -area)
  for y in top..bottom {
    for x in left..right {
      offset = Vector { x: F64(x) + 0.5, y: F64(y) + 0.5 } - a.place
      (along_first, along_second) = (offset.along(first_weight), offset.along(second_weight))
      if along_first < -1e-6 or along_second < -1e-6 or along_first + along_second > 1.000001 {
        continue
      }

      source = a.source + (b.source - a.source) * along_first + (c.source - a.source) * along_second

      // A patch only paints its own side of a cut.
      if not is_owned(owners, patch, source) { continue }
      (color_at(skin, source) * source.z).put(edit pixels, y * width + x)
    }
  }
}

fn is_owned(owners: [Int], patch: Int, source: Vector) -> Bool {
  owners[form.sample_under(source)] == patch
}

// The pixels whose middles lie between the least and the greatest of three coordinates.
fn span(a: F64, b: F64, c: F64, size: Int) -> (Int, Int) {
  (
    min(a, min(b, c)).round().to_int_clamped(0, size),
    max(a, max(b, c)).round().to_int_clamped(0, size),
  )
}

// Blends the four pixels of the skin round a place.
fn color_at(skin: Skin, source: Vector) -> Color {
  place = source - Vector { x: 0.5, y: 0.5 }
  (x, y) = (place.x.to_int_clamped(0, form.width - 2), place.y.to_int_clamped(0, form.height - 2))
  at = y * form.width + x
  above = skin[at].toward(skin[at + 1], place.x - F64(x))
  below = skin[at + form.width].toward(skin[at + form.width + 1], place.x - F64(x))
  above.toward(below, place.y - F64(y))
}
