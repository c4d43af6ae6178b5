// The face, as the steps that led to it. A step holds only its own cuts, so that many fit in
// storage.
import json { Json }
import ./calendar { Day }
import ./face { Cut }

const most_steps = 200

// A stroke adds its cuts to the face. A stencil or Blank makes them in a new pumpkin.
pub type Step = stroke(List<Cut>) | new_pumpkin(List<Cut>)
pub Step is Json

pub fn Step.day(self) -> Day {
  if self is :stroke(cuts) and cuts.first() is some(cut) { cut.day } else { 0 }
}

// `first` is the earliest face that Undo can reach.
pub type History { first: List<Cut>, pub readonly steps: List<Step> = [] }
pub History is Json

pub spec fn after(face: [Cut], step: Step) -> [Cut] {
  match step {
    :stroke(cuts) => face + cuts
    :new_pumpkin(cuts) => cuts
  }
}

spec fn after_all(first: [Cut], steps: [Step]) -> [Cut] {
  last = steps.last() else return first
  after(after_all(first, steps[..steps.size - 1]), last)
}

// The face as it was so many steps ago.
pub spec fn History.face_ago(self, back: Int) -> [Cut] {
  after_all(@first, @steps[..@steps.size - back])
}

pub fn History.new(take face: List<Cut>) -> History {
  claim result.face_ago(0) == old face and result.steps.is_empty()

  History { first: face }
}

pub fn History.face(self) -> List<Cut> {
  claim result == @face_ago(0)

  replay(@first, @steps)
}

pub fn History.add(edit self, take step: Step) {
  claim @face_ago(0) == after((old self).face_ago(0), old step)
  claim @steps.size == min(old @steps.size + 1, 200)
  claim every back in 1..=@steps.size { @face_ago(back) == (old self).face_ago(back - 1) }

  @steps.push(step)
  @keep_latest(most_steps)
}

// Takes back the latest step, and returns it for Redo to add again.
pub fn History.undo(edit self) -> Step? {
  claim (result is none) == old @steps.is_empty()
  claim if result is some(step) {
    after(@face_ago(0), step) == (old self).face_ago(0)
      and @steps.size == old @steps.size - 1
      and every back in 0..=@steps.size { @face_ago(back) == (old self).face_ago(back + 1) }
  } else {
    identical(self, old self)
  }

  @steps.pop()
}

// Gives up the oldest steps. The face stays, and so does each one that Undo can still reach.
pub fn History.keep_latest(edit self, count: Size) {
  claim @steps.size == min(old @steps.size, count)
  claim every back in 0..=@steps.size { @face_ago(back) == (old self).face_ago(back) }

  if @steps.size <= count { return }
  surplus = @steps.size - count
  @first = replay(@first, @steps[..surplus])
  @steps.remove_range(0, surplus)
}

fn replay(first: [Cut], steps: [Step]) -> List<Cut> {
  claim result == after_all(first, steps)

  var face: List<Cut> = copy first
  for step in steps {
    match step {
      :stroke(cuts) => face.extend(cuts)
      :new_pumpkin(cuts) => face = cuts
    }
  }

  face
}
