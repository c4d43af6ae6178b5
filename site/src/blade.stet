// The knife's blades.
import json { Json }
import ./form

// A radius is half the width of a cut, in the flesh as it lay on Halloween.
pub table Blade | label: Str | radius: F64 {
  fine          | "Fine"     | 1.6
  regular       | "Regular"  | 2.6
  broad         | "Broad"    | 6.0
}

pub Blade is Json

claim 2.0 * Blade.fine.radius <= 3.5 and 2.0 * Blade.broad.radius == 12.0

// A narrower cut could slip between two samples, and leave its two sides joined.
claim every blade: Blade { 2.0 * blade.radius > form.spacing }
