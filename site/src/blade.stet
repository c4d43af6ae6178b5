// The knife's blades.
import json { Json }

// A radius is half the width of a cut, in the flesh as it lay on Halloween. A cut has to be wider
// than the three pixels between two samples, or it could slip between them and leave the two sides
// joined.
pub table Blade | label: Str | radius: F64 {
  fine          | "Fine"     | 1.6
  regular       | "Regular"  | 2.6
  broad         | "Broad"    | 6.0
}

pub Blade is Json
