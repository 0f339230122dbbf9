import random
import shading { direction, vec2 }
import ../life/dish
import ../life/field
import ../life/pioneers
import ../life/slug
import ../life/stalk { Stalk }
import ../life/world { World }
import ../rules/strains { Percent, Strain, by_strain }
import ./specimen
import ./tools { Dab }

type Pixel = Int where 0 <= it <= 600
data Point { x: Pixel, y: Pixel }
type Points = List<Point> where it.size <= 8

fn mouse(at: Point) -> PointerEvent {
  PointerEvent { x: F64(at.x), y: F64(at.y), width: 900, height: 600 }
}

fn finger(id: Int, at: Point, time_stamp: F64) -> PointerEvent {
  PointerEvent { ..mouse(at), id, touch: true, time_stamp }
}

fn under(hold: Grip, at: Point) -> Vec2 {
  Viewport { zoom: hold.magnification, width: 900, height: 600 }.place_under(F64(at.x), F64(at.y))
}

test "no pinch dabs, however its fingers slide and whichever lifts first" (
  first: Point,
  second: Point,
  slips: Points,
  moves: Points,
) {
  var hold = Grip(), now = 1000.0
  hold.press(finger(1, first, now), true)
  for at in slips {
    now += 16.0
    hold.drag(finger(1, at, now))
    hold.keep_dabbing()
    expect hold.take_path(now).is_empty()
  }

  hold.press(finger(2, second, now), true)
  for id in each([1, 2], [2, 1]) {
    for at in moves {
      now += 100.0
      hold.drag(finger(id, at, now))
      hold.keep_dabbing()
    }

    hold.lift(finger(id, second, now))
    expect hold.take_path(now).is_empty()
  }
}

test "a finger by itself dabs every place that it passes, however quick or slow it is" (
  first: Point,
  moves: Points,
  pause: u8,
) {
  var hold = Grip(), now = 1000.0, dabbed = List<Vec2>()
  hold.press(finger(1, first, now), true)
  for at in moves {
    now += F64(pause)
    hold.drag(finger(1, at, now))
    dabbed.append(hold.take_path(now))
  }

  if now >= 1200.0 { expect not dabbed.is_empty() }
  hold.lift(finger(1, first, now))
  dabbed.append(hold.take_path(now))
  for at in [first] + moves {
    expect dabbed.any(dab => (dab - under(hold, at)).length() < 0.01)
  }
}

type Step = slide(Point) | wheel(i8) | zoom_in | zoom_out | hover_pen(Point)

test "a held tool is under its own pointer, whatever else moves" (first: Point, steps: List<Step>) {
  var hold = Grip(), at = first
  hold.press(mouse(at), true)
  expect hold.take_path(0) == [under(hold, at)]
  for step in steps {
    match step {
      :slide(to) => {
        at = to
        hold.drag(mouse(at))
        _ = hold.take_path(0)
      }
      :wheel(turn) => hold.turn_wheel(PointerEvent { ..mouse(at), dy: F64(turn) })
      :zoom_in => hold.zoom_by(2)
      :zoom_out => hold.zoom_by(0.5)
      :hover_pen(over) => hold.drag(PointerEvent { ..mouse(over), id: 7, pen: true })
    }

    hold.keep_dabbing()
    expect hold.place() == under(hold, at)
    expect hold.take_path(0) == [under(hold, at)]
  }
}

test "the wheel zooms about the pointer" (at: Point) {
  var hold = Grip()
  event = PointerEvent { ..mouse(at), width: 600, dy: -200 }
  hold.drag(event)
  before = hold.place_of(event)
  hold.turn_wheel(event)
  expect hold.magnification.scale > Grip().magnification.scale
  expect (hold.place_of(event) - before).length() < 0.01
}

// The mouse, where the picture has this place.
fn over(hold: Grip, place: Vec2, width: F64, height: F64) -> PointerEvent {
  camera = Viewport { zoom: hold.magnification, width, height }.camera()
  share = (place - camera.top_left) / camera.size
  PointerEvent { x: F64(share.x) * width, y: F64(share.y) * height, width, height }
}

fn shows(hold: Grip, center: Vec2, reach: Vec2, width: F64, height: F64) -> Bool {
  (first, last) =
    (over(hold, center - reach, width, height), over(hold, center + reach, width, height))
  0 <= first.x and last.x <= width and 0 <= first.y and last.y <= height
}

test "after Show all, the tallest stalk at the top wall can be seen and pointed at" {
  // These are the canvas's sizes in windows of 1280 by 720, and of 360 by 740.
  (width, height) = each((811.0, 720.0), (360.0, 440.0))
  var hold = Grip(), source = World(1), rng = random.new(1)
  source.raise(pioneers.grown_stalk(slug.of_tallest_stalk(vec2(0, -92)), edit rng))
  body = copy source.stalks[0]
  head = body.stem().point(1)
  expect body.stem().length == 32

  hold.zoom_by(0)
  expect shows(hold, head, body.head_size() + 1, width, height)
  expect shows(hold, vec2(0, 0), vec2(99, 99), width, height)

  hold.drag(over(hold, head, width, height))
  place = hold.place() else panic("the mouse is on the canvas")
  expect specimen.at(source, place)?.title == "A stalk in which 54% served"

  hold.press(over(hold, vec2(-70, 30), width, height), true)
  for at in hold.take_path(0) { Dab { tool: :feed, at, strain: :fair }.apply(edit source) }
  for x in [-84, -82, -70, -58, -56] {
    expect (source.agar.food.at(field.square_at(vec2(F32(x), 30))) > 0) == (-83 < x < -57)
  }
}

type Side = Int where 200 <= it <= 4000
type Degrees = Int where 0 <= it < 360
type WayOut = show_all | button | wheel | pinch

// The stalk of a full mound, as near to the wall as any cell can get.
fn stalk_at_wall(bearing: Degrees, willingness: Percent, seed: Int) -> Stalk {
  var rng = random.new(seed)
  foot = direction(F32(bearing) * 0.01745) * (dish.radius - 1)
  Stalk(
    pioneers.slug_of([Strain.fair; 2000], by_strain(_ => willingness), foot, edit rng),
    edit rng,
  )
}

// Drags the picture so as to bring a place to the middle of the canvas.
fn drag_toward(edit hold: Grip, place: Vec2, width: F64, height: F64) {
  middle = PointerEvent { x: width / 2.0, y: height / 2.0, width, height }
  hold.press(over(hold, place, width, height), false)
  hold.drag(middle)
  hold.lift(middle)
}

fn zoom_out(edit hold: Grip, way: WayOut, width: F64, height: F64) {
  corner = PointerEvent { x: 10, y: 10, width, height }
  match way {
    :show_all => hold.zoom_by(0)
    :button => for _ in 0..4 { hold.zoom_by(0.5) }
    :wheel => for _ in 0..20 { hold.turn_wheel(PointerEvent { ..corner, dy: 200 }) }
    :pinch => {
      for id in [1, 2] {
        hold.press(PointerEvent { ..corner, id, x: F64(id) * 90.0, touch: true }, true)
      }

      hold.drag(PointerEvent { ..corner, id: 2, x: 95, touch: true })
    }
  }
}

test "in any window, zooming out by any means shows the dish and all of any stalk, all its life" (
  across: Side,
  down: Side,
  way: WayOut,
  bearing: Degrees,
  willingness: Percent,
  seed: u8,
) {
  (width, height) = (F64(across), F64(down))
  var hold = Grip(), body = stalk_at_wall(bearing, willingness, seed)
  hold.zoom_by(8)
  drag_toward(edit hold, vec2(60, 60), width, height)
  zoom_out(edit hold, way, width, height)
  expect shows(hold, vec2(0, 0), vec2(99, 99), width, height)

  // The drop is drawn a little larger than the heap of spores in it.
  while not body.is_gone() {
    body.tick()
    expect shows(hold, body.stem().point(1), body.head_size() + 1, width, height)
    expect shows(hold, body.stem().point(0.5), vec2(2, 2), width, height)
  }
}

type Doublings = Int where 0 <= it <= 3

test "at any zoom, a drag reaches the head of any stalk, standing or fallen" (
  across: Side,
  down: Side,
  doublings: Doublings,
  bearing: Degrees,
  willingness: Percent,
  seed: u8,
) {
  (width, height) = (F64(across), F64(down))
  var hold = Grip(), body = stalk_at_wall(bearing, willingness, seed)
  for _ in 0..200 { body.tick() }
  for _ in 0..doublings { hold.zoom_by(2) }
  drag_toward(edit hold, body.stem().point(1), width, height)
  expect shows(hold, body.stem().point(1), body.head_size() + 1, width, height)
}

test "the right button drags the picture and uses no tool, even if the left was down first" (
  moves: Points,
  was_dabbing: Bool,
) {
  var hold = Grip()
  hold.zoom_by(8)
  first = Point { x: 300, y: 300 }
  grabbed = under(hold, first)
  right = PointerEvent { ..mouse(first), button: 2 }

  // A browser reports a mouse's second button as a move.
  if was_dabbing {
    hold.press(mouse(first), true)
    hold.drag(right)
    expect not hold.take_path(0).is_empty()
  } else {
    hold.press(right, true)
  }

  for at in [Point { x: 400, y: 200 }] + moves {
    hold.drag(PointerEvent { ..mouse(at), button: -1 })
    hold.keep_dabbing()
    expect hold.take_path(0).is_empty() and (under(hold, at) - grabbed).length() < 0.01
  }

  hold.lift(right)
  expect hold.take_path(0).is_empty()
}
