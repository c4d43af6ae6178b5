// A November surface is slow to work out from nothing. So the picture leaves the one that it has
// reached here, for the next stroke to be drawn on.
import ./calendar { Day }
import ./face { Cut, made_before }
import ./pumpkin { surface_of }
import ./surface { Surface }

// A day's surface follows from the cuts of the days before it.
data Cached { surface: Surface, earlier_cuts: List<Cut> }

var cached: Cached? = none

pub fn keep(take surface: Surface, face: [Cut]) {
  earlier_cuts = made_before(face, surface.day())
  @cached = Cached { surface, earlier_cuts }
}

// The picture has nearly always got there first, but a stroke mustn't depend on that.
pub fn surface_on(day: Day, face: [Cut]) -> Surface {
  if day == 0 { return :fresh }
  earlier_cuts = made_before(face, day)
  if @cached is some(it) and it.surface.day() == day and it.earlier_cuts == earlier_cuts {
    return it.surface
  }

  surface_of(earlier_cuts, day)
}
