// The knife's blades.
import json { Json }
import ./form

// A radius is half the width of a cut, in the flesh as it lay on Halloween.
pub table Blade | label: Str | radius: F64 {
  fine          | "Fine"     | 1.6
  regular       | "Regular"  | 2.6
  broad         | "Broad"    | 6.0
}

pub Blade is Json

// Whether it reaches further than one square of the grid, as only Broad does. Such a blade shaves
// flesh from the air beside it, and is wider than a thin slit, so it may bite the other lip.
pub fn Blade.shaves(self) -> Bool { @radius > form.spacing }

claim every blade: Blade { blade.shaves() == (blade == :broad) }

claim 2.0 * Blade.fine.radius <= 3.5 and 2.0 * Blade.broad.radius == 12.0

// A narrower cut could slip between two samples, and leave its two sides joined.
claim every blade: Blade { 2.0 * blade.radius > form.spacing }
