// A face is the list of cuts that made it. That's all that we need to save.
import json { Json }
import ./form
import ./vector { Vector }

pub data Spot { x: Int, y: Int } where 0 <= x <= form.width and 0 <= y <= form.height
pub Spot is Json

// A straight pass of the knife.
pub data Cut { from: Spot, to: Spot }
pub Cut is Json

pub data Face { cuts: List<Cut> }
pub Face is Json

pub fn Spot.nearest(place: Vector) -> Spot {
  Spot {
    x: place.x.round().to_int_clamped(0, form.width),
    y: place.y.round().to_int_clamped(0, form.height),
  }
}

pub fn Spot.place(self) -> Vector { Vector { x: F64(@x), y: F64(@y) } }

// The cuts that join some spots, in order.
pub fn through(spots: [Spot]) -> List<Cut> {
  List.filled_by(max(spots.size - 1, 0), i => Cut { from: spots[i], to: spots[i + 1] })
}

// Each cut is followed at once by its twin, so that a stroke that grows only adds to the end.
pub fn with_mirror_images(cuts: [Cut]) -> List<Cut> {
  cuts.flat_map(cut => [cut, Cut { from: cut.from.mirrored(), to: cut.to.mirrored() }])
}

fn Spot.mirrored(self) -> Spot { Spot { x: form.width - @x, y: @y } }
