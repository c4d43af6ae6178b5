import ./face { Cut, with_mirror_images }
import ./form
import ./grid { columns, is_rim, sample_at }
import ./helpers { carved, mixed_scribble, patches_above_slit, path, scribble, slit_flesh }
import ./mesh { no_patch }
import ./stencils { Stencil }
import ./vector { Vector }

test "the patches that bend are as soft as their distance from a cut says" {
  flesh = slit_flesh()
  softnesses = flesh.softness_on(10)
  [near, further, sealed] = patches_above_slit(flesh) else panic("there are three")
  expect softnesses[near].is_near(0.248, 0.001)
  expect softnesses[further].is_near(0.108, 0.001)
  expect softnesses[sealed] == 0.06
}

test "the two lips of a slit are as soft as each other" {
  flesh = slit_flesh()
  softnesses = flesh.softness_on(20)
  lips = [290.0, 310.0].map(y => flesh.mesh.owners.at(Vector { x: 310.0, y }))
  expect softnesses[lips[0]] == softnesses[lips[1]]
}

test "the two halves of a mirrored face soften alike" (seed: u32, day: Day) {
  flesh = Flesh(carved(with_mirror_images(each(scribble(seed), mixed_scribble(seed)))))

  // A sample that's exactly a knife's radius from a cut may be rounded either way.
  is_symmetric = flesh.exposures.chunks(columns).all(row => row == row.reversed())
  if not is_symmetric { return }

  softnesses = flesh.softness_on(day)
  for square in 0..sample_count {
    place = form.place_of(square) + Vector { x: 1.5, y: 1.0 }
    patch = flesh.mesh.owners.at(place)
    if is_rim(square) or patch == no_patch { continue }
    twin = flesh.mesh.owners.at(Vector { ..place, x: F64(form.width) - place.x })
    expect softnesses[patch] == softnesses[twin]
  }
}

// The flesh once some cuts that are made on a day have let the air in.
fn opened(flesh: Flesh, cuts: [Cut], day: Day) -> Flesh {
  flesh.cut_to(carved(cuts)).aired(carved(cuts), day)
}

test "a November slit softens in its own time, and leaves an old one as it was" {
  (old_slit, new_slit) = (path([(150, 250), (150, 330)]), path([(450, 250), (450, 330)]))
  before = Flesh(carved(old_slit))
  after = opened(before, old_slit + new_slit, 20)
  for column in 20..190 {
    sample = sample_at(column, 97)
    expect softness(after.exposures[sample], 20) == softness(before.exposures[sample], 20)

    // The new slit is 100 columns from the old, and twenty days add 120 even to sealed flesh.
    expect softness(after.exposures[sample], 30)
      == if column < 120 {
        softness(before.exposures[sample], 30)
      } else {
        softness(before.exposures[sample - 100], 10) + 120
      }
  }
}

test "a cut changes no tooth that's far from it" {
  before = Flesh(carved(Stencil.fangs.cuts()))
  cut = before.cut_to(carved(Stencil.fangs.cuts() + path([(300, 130), (330, 130)])))
  after = opened(before, Stencil.fangs.cuts() + path([(300, 130), (330, 130)]), 20)
  expect every i, patch in after.mesh.patches {
    patch.origin.y < 210.0 or after.juts[i] == cut.juts[i]
  }
}

test "a nick beside the middle tooth doesn't turn its curl the other way" {
  tooth = path([
    (200, 250), (306, 250), (306, 330), (324, 330), (324, 250), (430, 250), (315, 440), (200, 250),
  ])
  before = Flesh(carved(tooth))
  x = each(303, 327)
  after = opened(before, tooth + path([(x, 250), (x, 225)]), 20)
  tip = Vector { x: 316.0, y: 320.0 }
  (was, now) = (before.juts[before.mesh.owners.at(tip)], after.juts[after.mesh.owners.at(tip)])
  expect was.outward.along(now.outward) > 0.9 and now.softness_when_cut == 0.0
}
