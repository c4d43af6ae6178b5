import ./form { sample_under }
import ./helpers { path }
import ./vector { Vector }

test "the patches that bend are as soft as their distance from a cut says" {
  var carving = Carving()
  _ = carving.cut(path([(150, 300), (480, 300)]))
  flesh = Flesh(carving)
  softnesses = flesh.softness_on(10)
  at_heights = [290.0, 275.0, 200.0].map(
    y => softnesses[flesh.mesh.owners[sample_under(Vector { x: 310.0, y })]]
  )

  // These patches are 1 to 5 samples from the slit, 6 to 10, and out of the air's reach.
  expect at_heights[0].is_near(0.242, 0.001)
  expect at_heights[1].is_near(0.096, 0.001)
  expect at_heights[2] == 0.06
}
