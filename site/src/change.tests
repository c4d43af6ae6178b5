import ./helpers { box, dated }

const eye = box(180, 190, 260, 250)
const mouth = dated(9, box(170, 360, 460, 395))
const nose = dated(14, box(300, 280, 330, 310))

test "a stroke changes its own day, and loses nothing" {
  expect Change.between(eye + nose, eye + nose + mouth, false)
    == Change { first_day: 9, loss: none, takes_cuts_back: false }
}

test "taking back a November stroke keeps the cuts that were made before it" {
  expect Change.between(eye + nose, eye + mouth, false)
    == Change { first_day: 9, loss: Loss { kept: 4, day: 14 }, takes_cuts_back: true }
}

test "taking back a Halloween stroke keeps no cut, so the face is carved again" {
  expect Change.between(nose + eye, nose, false)
    == Change { first_day: 0, loss: Loss { kept: 0, day: 0 }, takes_cuts_back: true }
}

test "a new pumpkin keeps no cut, even if it begins as the old one did" {
  expect Change.between(eye, eye + nose, true)
    == Change { first_day: 0, loss: Loss { kept: 0, day: 0 }, takes_cuts_back: false }
}
