import json
import ./helpers { box, dated, path }

test "the saved form has each step's own cuts" {
  var history = History(path([(1, 2), (3, 4)]))
  history.add(:new_pumpkin([]))
  history.add(:stroke(path([(5, 6), (7, 8)])))
  expect json.encode(history)
    == `{"first":[{"from":{"x":1,"y":2},"to":{"x":3,"y":4}}],"steps":[{"new_pumpkin":[]},`
      + `{"stroke":[{"from":{"x":5,"y":6},"to":{"x":7,"y":8}}]}]}`
}

test "a November cut is saved with its day, and a cut that was saved without one is Halloween's" {
  start = `{"first":[{"from":{"x":1,"y":2},"to":{"x":3,"y":4}}],"steps":[`
  var history = json.decode<History>(start + `]}`)
  expect history.face().map(cut => cut.day) == [0]
  history.add(:stroke(dated(14, path([(5, 6), (7, 8)]))))
  expect json.encode(history)
    == start + `{"stroke":[{"from":{"x":5,"y":6},"to":{"x":7,"y":8},"day":14}]}]}`
}

test "any history reads back as it was saved" (history: History) {
  expect json.decode<History>(json.encode(history)) == history
}

test "Undo goes back 200 steps, and stops at the face that the older ones made" {
  strokes = List.filled_by(205, i => box(i, 0, i + 1, 1))
  var history = History([])
  for cuts in strokes { history.add(:stroke(cuts)) }
  for count in reverse 5..205 {
    expect history.undo() == Step.stroke(strokes[count])
    expect history.face() == strokes[..count].flat_map(cuts => cuts)
  }

  expect history.undo() is none
}
