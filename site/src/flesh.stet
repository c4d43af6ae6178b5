// All that follows from the cuts so far, and stays the same until there's another.
import ./air { Depth, is_depth_of }
import ./body { Panel }
import ./calendar { Day }
import ./carving { Carving }
import ./contact { Edge, edges_of }
import ./grid { Sample, sample_count }
import ./jut { Jut, juts_after, juts_of }
import ./mesh { Mesh, Patch }
import ./outline { Outline }
import ./softness { Exposure, Exposures, mush, softness }

pub type Flesh {
  pub readonly mesh: Mesh,
  pub readonly silhouette: Outline,
  pub readonly holes: List<Outline>,
  pub readonly edges: List<Edge>,
  // For each sample, the opening that has done most to it.
  pub readonly exposures: Exposures,
  // There's one for each patch.
  pub readonly juts: List<Jut>,
}

pub spec fn Flesh.is_cut_as(self, carving: Carving) -> Bool {
  identical(@mesh, Mesh(carving.cells())) and identical([@silhouette] + @holes, carving.outlines())
}

// Whether each sample has its true distance from this carving's air, since Halloween.
pub spec fn Flesh.is_fresh_from(self, carving: Carving) -> Bool {
  every sample: Sample {
    is_depth_of(carving.shell.flesh, sample, @exposures[sample].depth)
      and @exposures[sample].since == 0
  }
}

// Whether each sample has the worse of what it had before, and of this carving's air since `day`.
pub spec fn Flesh.is_aired_from(self, before: Flesh, carving: Carving, day: Day) -> Bool {
  every sample: Sample {
    any depth: Depth {
      is_depth_of(carving.shell.flesh, sample, depth)
        and @exposures[sample] == before.exposures[sample].or_worse(Exposure { depth, since: day })
    }
  }
}

// The flesh as it's carved on Halloween.
pub fn Flesh.new(carving: Carving) -> Flesh {
  // The distances are from this carving's air, and it's this carving that bends and is drawn.
  claim result.is_fresh_from(carving)
  claim result.is_cut_as(carving)

  mesh = Mesh(carving.cells())
  exposures = air.depths(carving.shell.flesh).map(depth => Exposure { depth })
  juts = juts_of(carving.shell.flesh, mesh)
  Flesh.outlined(carving, mesh, exposures, juts)
}

// What's left of it, the moment that more cuts have been made. No air has got in by them yet, and
// no new tooth has begun to curl, which makes this quick enough for each move of the knife.
pub fn Flesh.cut_to(self, carving: Carving) -> Flesh {
  claim result.is_cut_as(carving)
  claim result.exposures == @exposures

  mesh = Mesh(carving.cells())
  juts = mesh.patches.map(patch => @juts[@mesh.source_of(patch)])
  Flesh.outlined(carving, mesh, @exposures, juts)
}

// Traces a carving's outlines, and pins their edges to its mesh.
fn Flesh.outlined(
  carving: Carving,
  take mesh: Mesh,
  take exposures: Exposures,
  take juts: List<Jut>,
) -> Flesh {
  outlines = carving.outlines()
  edges = edges_of(mesh, outlines[1..])
  Flesh { mesh, silhouette: outlines[0], holes: outlines[1..], edges, exposures, juts }
}

// The same flesh, once the air has been let into the cuts of that carving, which were made on
// `day`.
pub fn Flesh.aired(self, carving: Carving, day: Day) -> Flesh {
  claim result.is_aired_from(self, carving, day)
  claim identical(result, Flesh { ..self, exposures: result.exposures, juts: result.juts })

  depths = air.depths(carving.shell.flesh)
  exposures = List.filled_by(sample_count, sample => @exposures[sample].or_worse(Exposure {
    depth: depths[sample],
    since: day,
  }))

  Flesh {
    ..self,
    exposures,
    juts: juts_after(@juts, carving.shell.flesh, @mesh, @softness_on(day)),
  }
}

// A patch bends as a whole, by the mean softness of its samples.
pub spec fn Flesh.mean_softness(self, patch: Patch, day: Day) -> F64 {
  F64(patch.samples.sum(sample => Int(softness(@exposures[sample], day))))
    / F64(patch.samples.size * mush)
}

// Whether there's a panel for each patch, which is as soft as its distance from the air says.
pub spec fn Flesh.bends_as(self, panels: [Panel], day: Day) -> Bool {
  panels.size == @mesh.patches.size and every i, patch in @mesh.patches {
    identical(panels[i], Panel.of(patch, panels[i].corners, @mean_softness(patch, day)))
  }
}

// The mean softness of each patch, from 0 to 1.
pub fn Flesh.softness_on(self, day: Day) -> List<F64> {
  claim result.size == @mesh.patches.size
  claim every i, patch in @mesh.patches { identical(result[i], @mean_softness(patch, day)) }

  @mesh.patches.map(patch => {
    F64(patch.samples.sum(sample => Int(softness(@exposures[sample], day))))
      / F64(patch.samples.size * mush)
  })
}
