// All that follows from one carving, and stays the same for the whole month.
import ./air { Depths }
import ./calendar { Day }
import ./carving { Carving }
import ./contact { Edge, edges_of }
import ./jut { Jut }
import ./mesh { Mesh, Patch }
import ./outline { Outline }
import ./softness { mush, softness }

pub type Flesh {
  pub readonly mesh: Mesh,
  pub readonly silhouette: Outline,
  pub readonly holes: List<Outline>,
  pub readonly edges: List<Edge>,
  pub readonly depths: Depths,
  // There's one for each patch.
  pub readonly juts: List<Jut>,
}

pub fn Flesh.new(carving: Carving) -> Flesh {
  mesh = Mesh(carving.solid())
  outlines = carving.outlines()
  edges = edges_of(mesh, outlines[1..])
  juts = mesh.patches.map(patch => Jut.of(carving.shell.flesh, patch))
  Flesh {
    mesh,
    silhouette: outlines[0],
    holes: outlines[1..],
    edges,
    depths: air.depths(carving.shell.flesh),
    juts,
  }
}

// The mean softness of each patch, from 0 to 1.
pub fn Flesh.softness_on(self, day: Day) -> List<F64> {
  @mesh.patches.map(patch => {
    F64(patch.squares.sum(square => Int(softness(@depths[square], day))))
      / F64(patch.squares.size * mush)
  })
}
