import ./carving { Carving }
import ./helpers { cut_with, path }

// Each pixel's red and green say where on the skin it is.
fn labeled_skin() -> Skin {
  List.filled_by(
    form.width * form.height,
    at => u32(at % form.width % 256) | (u32(at / form.width % 256) << 8),
  )
}

fn seen(pixels: [u8], x: Int, y: Int) -> List<u8> {
  at = 4 * ((y + margin / 2) * width + x + margin)
  pixels[at..at + 4]
}

test "the skin moves with the mesh, and has no cracks" {
  mesh = Mesh(Carving().cells())
  pixels = warped(labeled_skin(), mesh, mesh.fresh.map(node => node + Vector { x: 7.0, y: 11.0 }))
  for y in 130..250 {
    expect every x in 130..250 { seen(pixels, x + 7, y + 11) == [u8(x), u8(y), 0, 255] }
  }
}

test "each side of a cut shows only its own skin when the two are pulled apart" {
  var carving = Carving()
  _ = carving.cut(path([(120, 247), (510, 247)]))
  mesh = Mesh(carving.cells())
  var shape = copy mesh.fresh
  for node in mesh.pin(Vector { x: 200.0, y: 241.0 }).nodes { shape[node].y -= 5.0 }
  pixels = warped(labeled_skin(), mesh, shape)
  expect seen(pixels, 200, 237) == [200, 242, 0, 255]
  expect seen(pixels, 200, 245) == [0, 0, 0, 0]
  expect seen(pixels, 200, 252) == [200, 252, 0, 255]
}

test "each side of a slanting Fine slit shows only its own skin, though they share squares" {
  var carving = Carving()
  _ = carving.cut(cut_with(:fine, path([(150, 150), (400, 400)])))
  mesh = Mesh(carving.cells())
  var shape = copy mesh.fresh
  for node in mesh.pin(Vector { x: 205.0, y: 200.0 }).nodes { shape[node].y -= 5.0 }
  pixels = warped(labeled_skin(), mesh, shape)

  // The square from (201, 201) to (204, 204) has flesh at its top right and its bottom left.
  expect seen(pixels, 203, 196) == [203, 201, 0, 255]
  expect seen(pixels, 201, 198) == [0, 0, 0, 0] and seen(pixels, 203, 201) == [0, 0, 0, 0]
  expect seen(pixels, 201, 203) == [201, 203, 0, 255]
}
