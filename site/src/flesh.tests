import ./face { with_mirror_images }
import ./form { sample_under }
import ./grid { column_of, columns, is_rim, row_of, sample_at }
import ./helpers { carved, patches_above_slit, scribble, slit_flesh }
import ./mesh { no_patch }
import ./vector { Vector }

test "the patches that bend are as soft as their distance from a cut says" {
  flesh = slit_flesh()
  softnesses = flesh.softness_on(10)
  [near, further, sealed] = patches_above_slit(flesh) else panic("there are three")
  expect softnesses[near].is_near(0.248, 0.001)
  expect softnesses[further].is_near(0.108, 0.001)
  expect softnesses[sealed] == 0.06
}

test "the two lips of a slit are as soft as each other" {
  flesh = slit_flesh()
  softnesses = flesh.softness_on(20)
  lips = [290.0, 310.0].map(y => flesh.mesh.owners[sample_under(Vector { x: 310.0, y })])
  expect softnesses[lips[0]] == softnesses[lips[1]]
}

test "the two halves of a mirrored face soften alike" (seed: u32, day: Day) {
  flesh = Flesh(carved(with_mirror_images(scribble(seed))))

  // A sample that's exactly a knife's radius from a cut may be rounded either way.
  is_symmetric = flesh.exposures.chunks(columns).all(row => row == row.reversed())
  if not is_symmetric { return }

  softnesses = flesh.softness_on(day)
  for square, patch in flesh.mesh.owners {
    if is_rim(square) or patch == no_patch { continue }
    twin = flesh.mesh.owners[sample_at(columns - 2 - column_of(square), row_of(square))]
    expect softnesses[patch] == softnesses[twin]
  }
}
