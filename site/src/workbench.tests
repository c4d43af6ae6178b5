import json
import random
import test_tabs { BrowserTab, TestColor, css, wait }
import ./face { with_mirror_images }
import ./helpers { box, carved, path }
import ./history { History }
import ./stencils { Stencil }
import ./tabs {
  color, drag, hold, is_open, open_blank, open_page, settle, stripe, triangle, window,
}

with test_tabs

test "a face that was replaced comes back with Undo after a reload" {
  set_time_limit(120s)
  tab = open_blank()
  blank = stripe(tab)
  drag(tab, triangle)
  settle()
  with_hole = stripe(tab)
  tab.click("Fangs")
  tab.reload()
  settle()
  expect is_open(tab, 230, 395) and tab.is_enabled("Undo")
  tab.click("Undo")
  settle()
  expect stripe(tab) == with_hole and is_open(tab, 240, 225)
  expect not is_open(tab, 230, 395) and not is_open(tab, 410, 240)
  tab.click("Undo")
  settle()
  expect stripe(tab) == blank and not is_open(tab, 240, 225)
  tab.click("Redo")
  settle()
  expect stripe(tab) == with_hole and is_open(tab, 240, 225)
}

// Cuts a slit at this distance from the left, without waiting for the picture.
fn slit(tab: BrowserTab, x: Int) {
  hold(tab, [(x, 270), (x, 310)])
  tab.pointer_up()
}

test "twenty of twenty-five strokes can be undone after a reload" {
  set_time_limit(120s)
  tab = open_blank()
  places = List.filled_by(25, i => 135 + 15 * i)
  rind = places.map(x => color(tab, x, 290))
  for x in places { slit(tab, x) }
  tab.reload()
  settle()
  for _ in 0..20 {
    expect tab.is_enabled("Undo")
    tab.click("Undo")
  }

  wait(200ms)
  for i, x in places { expect (color(tab, x, 290) != rind[i]) == (i < 5) }
}

// A face that can be told from the others by a few pixels: a stencil or none, and some nicks in the
// forehead, each of which is in a place of its own.
data PlainFace { is_howl: Bool, nicks: List<Int> = [] }

const nick_places = [279, 303, 327, 351]

fn forehead(tab: BrowserTab) -> List<TestColor> { nick_places.map(x => color(tab, x, 135)) }

fn face_in(tab: BrowserTab, whole: [TestColor]) -> PlainFace {
  seen = forehead(tab)
  PlainFace {
    is_howl: is_open(tab, 370, 340),
    nicks: List.filled_by(whole.size, i => i).filter(i => seen[i] != whole[i]),
  }
}

type Move = nick | howl | blank | undo | redo | reload | change_tabs

test "through any reloads and changes of tab, Undo goes back over every face in turn" {
  set_time_limit(120s)
  both = [open_page(), open_page()]
  both[0].click("Blank")
  settle()
  whole = forehead(both[0])
  var rng = random.new(each(1, 2, 3)), faces: List<PlainFace> = [PlainFace { is_howl: false }]
  var ahead = List<PlainFace>(), using = 0, nicks = 0
  var moves: List<Move> = Move.all.flat_map(move => [move, move]) + [Move.nick, :nick, :undo]
  rng.shuffle(edit moves)
  for move in moves + [Move.reload] + List.filled(8, Move.undo) {
    tab = both[using]
    var next = copy faces[faces.size - 1]
    match move {
      :nick => {
        hold(tab, [(nick_places[nicks], 125), (nick_places[nicks], 145)])
        tab.pointer_up()
        next.nicks.push(nicks)
        nicks += 1
      }
      :howl | :blank => {
        tab.click(if move == :howl { "Howl" } else { "Blank" })
        next = PlainFace { is_howl: move == :howl }
      }
      :undo => if faces.size > 1 {
        expect tab.is_enabled("Undo")
        tab.click("Undo")
        ahead.push(faces.remove(faces.size - 1))
      }
      :redo => if ahead.pop() is some(face) {
        tab.click("Redo")
        faces.push(face)
      }
      :reload => {
        tab.reload()
        ahead.clear()
      }
      :change_tabs => {
        using = 1 - using
        ahead.clear()
      }
    }

    if move is :nick | :howl | :blank and next != faces.last() {
      faces.push(next)
      ahead.clear()
    }

    settle()
    expect face_in(both[using], whole) == faces.last()
  }
}

test "Undo in a tab that missed a step shows it first, and then takes back just that one" {
  tab = open_page()
  drag(tab, triangle)
  var theirs = History(Stencil.classic.cuts())
  theirs.add(:stroke(box(235, 135, 285, 195)))
  theirs.add(:stroke(box(345, 135, 395, 195)))
  tab.store(:unsent, "history", json.encode(theirs), is_heard: false)
  tab.click("Undo")
  settle()
  expect is_open(tab, 260, 165) and is_open(tab, 370, 165)
  tab.click("Undo")
  settle()
  expect is_open(tab, 260, 165) and not is_open(tab, 370, 165)
}

test "strokes that two tabs make at once are both kept, and undone one at a time" {
  set_time_limit(120s)
  (left, right) = (open_page(), open_page())
  hold(left, window)
  hold(right, [(345, 135), (345, 195), (395, 195), (395, 135), (345, 135)])
  left.pointer_up()
  right.pointer_up()
  settle()
  for tab in [left, right] { expect is_open(tab, 260, 165) and is_open(tab, 370, 165) }
  left.click("Undo")
  settle()
  for tab in [left, right] { expect is_open(tab, 260, 165) and not is_open(tab, 370, 165) }
  expect left.is_enabled("Redo") and right.is_disabled("Redo")
  right.click("Undo")
  settle()
  for tab in [left, right] {
    expect not is_open(tab, 260, 165) and tab.is_disabled("Undo")
  }

  expect left.is_disabled("Redo") and right.is_enabled("Redo")
}

test "a face that Undo brings back after a reload ages just as it did" {
  set_time_limit(120s)
  tab = open_page()
  drag(tab, triangle)
  tab.click("Go to November 14")
  settle()
  aged = stripe(tab)
  tab.click("Fangs")
  tab.reload()
  settle()
  tab.click("Undo")
  tab.click("Go to November 14")
  settle()
  expect stripe(tab) == aged
}

// Short strokes in and round a big hole, a small one across from it, a slit and the rim.
test "a stroke changes the portraits, Undo and Redo just when it takes flesh" {
  set_time_limit(120s)
  holes = box(150, 220, 290, 360) + box(360, 260, 440, 340) + path([(240, 400), (390, 400)])
  before = carved(holes).shell.flesh
  has_mirror = each(false, true)
  tab = open_page()
  tab.store(:unsent, "history", json.encode(History(holes)))
  if has_mirror { tab.click("Mirror") }
  var rng = random.new(4), outcomes = Set<Bool>()
  for (x, y, spread) in [
    (230, 300, 20), (230, 300, 60), (170, 240, 8), (400, 300, 30), (400, 300, 50), (315, 400, 1),
    (315, 400, 3), (315, 109, 1), (315, 112, 2), (315, 60, 30),
  ] {
    if tab.is_disabled("Redo") {
      if tab.is_disabled("Undo") { tab.click("Blank") }
      tab.click("Undo")
      tab.click("Go to November 7")
      wait(1500ms)
      tab.type("Day", "0")
      tab.click("Carve")
    }

    points = [-5, 5].map(across => {
      (x + across + rng.below(spread + 1) * across / 5, y - spread + rng.below(2 * spread + 1))
    })

    nick = if has_mirror { with_mirror_images(path(points)) } else { path(points) }
    is_idle = carved(holes + nick).shell.flesh == before
    outcomes.add(is_idle)
    stored = tab.stored(:unsent, "history")
    hold(tab, points)
    wait(100ms)
    tab.pointer_up()
    wait(100ms)
    expect tab.count(css(".portrait.taken")) == if is_idle { 2 } else { 1 }
    expect tab.is_disabled("Undo") == is_idle and tab.is_enabled("Redo") == is_idle
    expect (tab.stored(:unsent, "history") == stored) == is_idle
  }

  expect outcomes.size == 2
}

test "a tab that missed a step shows it as soon as a tool, a blade or Mirror is touched" {
  set_time_limit(120s)
  tab = open_page()
  tab.store(:unsent, "history", json.encode(History(box(345, 135, 395, 195))), is_heard: false)
  settle()
  expect not is_open(tab, 370, 165)
  tab.click(each("Prod", "Fine", "Mirror"))
  settle()
  expect is_open(tab, 370, 165)
}
