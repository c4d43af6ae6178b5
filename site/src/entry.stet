// One day in the diary. The pumpkin sags overnight, and then the day's cuts are made. They take
// flesh away and move none, so the rest only starts to give way the next day.
import ./calendar { Day }
import ./carving { Carving }
import ./face { Cut }
import ./flesh { Flesh }
import ./mesh { Shape }
import ./outline { Piece }
import ./sag

// Some flesh, and how it lies. The days between one stroke and the next share their flesh.
pub data Pose { flesh: Frozen<Flesh>, shape: Shape }

fn Pose.cut_to(self, carving: Carving) -> Pose {
  flesh = @flesh.cut_to(carving)
  shape = @flesh.mesh.hand_on(@shape, flesh.mesh)
  Pose { flesh: Frozen.of(flesh), shape }
}

pub type Entry {
  // It has had every cut that was made on this day or before.
  pub readonly carving: Frozen<Carving>,
  pub readonly morning: Pose,
  pub readonly evening: Pose,
  // Whether there were cuts between those two. Halloween's are made before its morning.
  pub readonly is_cut: Bool = false,
  // What they set free.
  pub readonly fallen: List<Piece> = [],
}
  claim identical(@evening, if @is_cut { @morning.cut_to(@carving.value) } else { @morning })
  // It's this day's carving that bends and is drawn, and the day's own cuts have let in no air yet.
  claim @evening.flesh.is_cut_as(@carving.value)
  claim @evening.flesh.exposures == @morning.flesh.exposures

pub fn Entry.halloween(carving: Carving) -> Entry {
  claim identical(result.carving.value, carving) and result.is_fresh()

  flesh = Frozen.of(Flesh(carving))
  pose = Pose { flesh, shape: flesh.mesh.fresh }
  Entry { carving: Frozen.of(carving), morning: pose, evening: pose }
}

// The next day, which is `day`, before any of its cuts.
pub fn Entry.next(self, day: Day) -> Entry {
  require day > 0
  claim result.follows(self, day, [])

  morning = @next_morning(day)
  Entry { carving: @carving, morning, evening: morning }
}

fn Entry.next_morning(self, day: Day) -> Pose {
  flesh = if @is_cut {
    Frozen.of(@evening.flesh.aired(@carving.value, day - 1))
  } else {
    @evening.flesh
  }

  Pose { flesh, shape: sag.shape_on(flesh.value, day, @evening.shape) }
}

// Makes the cuts, and returns whatever falls out.
pub fn Entry.cut(edit self, cuts: [Cut]) -> List<Piece> {
  claim identical(@morning, old @morning) and @carving.cuts == old @carving.cuts + cuts
  claim if cuts.is_empty() { identical(self, old self) } else { @is_cut }

  if cuts.is_empty() { return [] }
  var carving = copy @carving.value
  pieces = carving.cut(cuts)
  @evening = @morning.cut_to(carving)
  @carving = Frozen.of(carving)
  @is_cut = true
  @fallen.extend(pieces)
  pieces
}

pub spec fn Entry.is_fresh(self) -> Bool {
  not @is_cut
    and @evening.flesh.is_fresh_from(@carving.value)
    and identical(@evening.shape, @evening.flesh.mesh.fresh)
}

// Whether it's the day that comes of yesterday and these cuts, and of nothing else.
pub spec fn Entry.follows(self, yesterday: Entry, day: Day, cuts: [Cut]) -> Bool {
  identical(@morning, yesterday.next_morning(day))
    and @carving.cuts == yesterday.carving.cuts + cuts
    and @is_cut == not cuts.is_empty()
    and (@is_cut or identical(@carving, yesterday.carving))
    and if yesterday.is_cut {
      @morning.flesh.is_aired_from(yesterday.evening.flesh.value, yesterday.carving.value, day - 1)
    } else {
      @morning.flesh.exposures == yesterday.evening.flesh.exposures
    }
}
