import ./face { Spot, through }
import ./form
import ./vector { Vector }

type Across = Int where 0 <= it <= form.width
type Down = Int where 0 <= it <= form.height

test "any scribble can be carved, aged and flicked" (points: List<(Across, Down)>) {
  set_time_limit(120s)
  var carving = Carving()
  _ = carving.cut(through(points.map(((x, y)) => Spot { x, y })))
  var month = Month(Flesh(carving))
  month.turn_to(1)
  month.flick(Flick { at: form.face_center, direction: Vector { x: 1.0 } })
  month.advance(none, 0.01)
  for node, place in month.shape() {
    expect (place - month.flesh.mesh.fresh[node]).length() < 60.0
  }
}
