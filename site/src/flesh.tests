import ./form { sample_under }
import ./helpers { patches_above_slit, slit_flesh }
import ./vector { Vector }

test "the patches that bend are as soft as their distance from a cut says" {
  flesh = slit_flesh()
  softnesses = flesh.softness_on(10)
  [near, further, sealed] = patches_above_slit(flesh) else panic("there are three")
  expect softnesses[near].is_near(0.242, 0.001)
  expect softnesses[further].is_near(0.096, 0.001)
  expect softnesses[sealed] == 0.06
}

test "the two lips of a slit are as soft as each other" {
  flesh = slit_flesh()
  softnesses = flesh.softness_on(20)
  lips = [290.0, 310.0].map(y => flesh.mesh.owners[sample_under(Vector { x: 310.0, y })])
  expect softnesses[lips[0]] == softnesses[lips[1]]
}
