type Pixel = Int where 0 <= it <= 600
data Point { x: Pixel, y: Pixel }
type Points = List<Point> where it.size <= 8

fn mouse(at: Point) -> PointerEvent {
  PointerEvent { x: F64(at.x), y: F64(at.y), width: 900, height: 600 }
}

fn finger(id: Int, at: Point, time_stamp: F64) -> PointerEvent {
  PointerEvent { ..mouse(at), id, touch: true, time_stamp }
}

fn under(hold: Grip, at: Point) -> Vec2 {
  Viewport { zoom: hold.magnification, width: 900, height: 600 }.place_under(F64(at.x), F64(at.y))
}

test "no pinch dabs, however its fingers slide and whichever lifts first" (
  first: Point,
  second: Point,
  slips: Points,
  moves: Points,
) {
  var hold = Grip(), now = 1000.0
  hold.press(finger(1, first, now), true)
  for at in slips {
    now += 16.0
    hold.drag(finger(1, at, now))
    hold.keep_dabbing()
    expect hold.take_path(now).is_empty()
  }

  hold.press(finger(2, second, now), true)
  for id in each([1, 2], [2, 1]) {
    for at in moves {
      now += 100.0
      hold.drag(finger(id, at, now))
      hold.keep_dabbing()
    }

    hold.lift(finger(id, second, now))
    expect hold.take_path(now).is_empty()
  }
}

test "a finger by itself dabs every place that it passes, however quick or slow it is" (
  first: Point,
  moves: Points,
  pause: u8,
) {
  var hold = Grip(), now = 1000.0, dabbed = List<Vec2>()
  hold.press(finger(1, first, now), true)
  for at in moves {
    now += F64(pause)
    hold.drag(finger(1, at, now))
    dabbed.append(hold.take_path(now))
  }

  if now >= 1200.0 { expect not dabbed.is_empty() }
  hold.lift(finger(1, first, now))
  dabbed.append(hold.take_path(now))
  for at in [first] + moves {
    expect dabbed.any(dab => (dab - under(hold, at)).length() < 0.01)
  }
}

type Step = slide(Point) | wheel(i8) | zoom_in | zoom_out | hover_pen(Point)

test "a held tool is under its own pointer, whatever else moves" (first: Point, steps: List<Step>) {
  var hold = Grip(), at = first
  hold.press(mouse(at), true)
  expect hold.take_path(0) == [under(hold, at)]
  for step in steps {
    match step {
      :slide(to) => {
        at = to
        hold.drag(mouse(at))
        _ = hold.take_path(0)
      }
      :wheel(turn) => hold.turn_wheel(PointerEvent { ..mouse(at), dy: F64(turn) })
      :zoom_in => hold.zoom_by(2)
      :zoom_out => hold.zoom_by(0.5)
      :hover_pen(over) => hold.drag(PointerEvent { ..mouse(over), id: 7, pen: true })
    }

    hold.keep_dabbing()
    expect hold.place() == under(hold, at)
    expect hold.take_path(0) == [under(hold, at)]
  }
}

test "the wheel zooms about the pointer" (at: Point) {
  var hold = Grip()
  event = PointerEvent { ..mouse(at), width: 600, dy: -200 }
  hold.drag(event)
  before = hold.place_of(event)
  hold.turn_wheel(event)
  expect hold.magnification.scale > 1 and (hold.place_of(event) - before).length() < 0.01
}
