// A straight stretch of the knife's path. Unlike a cut, it isn't rounded, and it may lie off the
// pumpkin.
import ./form
import ./vector { Vector }

pub data Line { from: Vector, to: Vector }

pub fn Line.at(self, share: F64) -> Vector { @from + (@to - @from) * share }

pub fn Line.mirrored(self) -> Line { Line { from: form.mirrored(@from), to: form.mirrored(@to) } }
