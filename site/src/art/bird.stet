// A goose, facing right, with the middle of its body on the origin.
import browser
import ../rules/goose { Goose }
import ./pen { Pen, Point, at, curve, dot, ink, line, outline, oval, polygon, shape }

pub table Plumage | body: Literal | wing: Literal | neck: Literal | beak: Literal {
  snow            | "#ffffff"     | "#e2e4ec"     | "#ffffff"     | "#f29433"
  greylag         | "#c3bbb0"     | "#90867c"     | "#a79d92"     | "#f29433"
  canada          | "#cbb59a"     | "#8b7159"     | "#38333a"     | "#57505a"
  buff            | "#f5e3c3"     | "#d9b884"     | "#eed6ab"     | "#ec7f54"
}

pub table plumage_of(goose: Goose) -> Plumage {
  :agatha or :pip or :fergus or :gertrude => :snow
  :barnaby or :horace                     => :greylag
  :clover or :digby or :moss              => :canada
  :edith or :wren                         => :buff
}

// Each family wears a ribbon of its own color.
pub table ribbon_of(goose: Goose) -> Literal {
  :agatha or :barnaby or :pip => "#d1433f"
  :clover or :digby or :moss  => "#1d9a9a"
  :edith or :fergus or :wren  => "#8a55c7"
  :gertrude                   => "#d99a1c"
  :horace                     => "#3f6fc4"
}

// A flying goose's `beat` is how far it is through its wingbeats, in radians.
pub type Pose = standing | swimming | asleep | flying(beat: F64)

// `weariness` runs from 0 to 1, and lowers the head.
pub data Figure {
  goose: Goose,
  place: Point,
  pose: Pose,
  size: F64 = 1.0,
  weariness: F64 = 0.0,
  faces_left: Bool = false,
}

pub fn draw(pen: Pen, figure: Figure, time: F64) {
  size = figure.size * (if figure.goose.is_gosling() { 0.82 } else { 1.0 })
  pen.save()
  pen.translate(figure.place.x, figure.place.y)
  pen.scale(if figure.faces_left { -size } else { size }, size)
  head = head_of(figure, time)
  underside(pen, figure)
  body(pen, figure.goose, figure.pose, head)
  face(pen, figure, head)
  if figure.pose is :flying(beat) { wing(pen, plumage_of(figure.goose).wing, beat.sin(), 0.0) }
  if figure.weariness > 0.5 and figure.pose != :asleep { sweat(pen, head, time) }
  pen.restore()
}

fn head_of(figure: Figure, time: F64) -> Point {
  nod = (time * 1.7 + F64(Int(figure.goose)) * 2.3).sin()
  droop = figure.weariness * figure.weariness
  match figure.pose {
    :flying(_) => at(43.0, -11.0 + droop * 20.0)
    :asleep => at(17.0, -17.0 + nod * 0.8)
    :standing | :swimming => at(21.0 + nod * 1.5 + droop * 11.0, -35.0 + droop * 24.0)
  }
}

// Whatever shows from behind the body.
fn underside(pen: Pen, figure: Figure) {
  plumage = plumage_of(figure.goose)
  match figure.pose {
    :standing => {
      oval(pen, "#2f5a3a30", 0.0, 25.0, 22.0, 5.0)
      outline(pen, plumage.beak, 2.6, "M-4 12V24H3M5 12V23H12")
    }
    :swimming => oval(pen, "#b5e0ee", -3.0, 12.0, 33.0, 6.0)
    :asleep => oval(pen, "#2f5a3a30", 0.0, 13.0, 27.0, 6.0)
    :flying(beat) => {
      outline(pen, plumage.beak, 2.6, "M-14 11L-28 13")
      wing(pen, plumage.body, (beat + 0.35).sin(), 9.0)
    }
  }
}

const body_path = "M-31-9Q-21-4-10-11Q10-16 20-4Q25 10 6 14Q-21 16-31-9"
const edge = "#3a2f3d55"

// The edges all go down first, so that no line crosses the place where the neck joins.
fn body(pen: Pen, goose: Goose, pose: Pose, head: Point) {
  plumage = plumage_of(goose)
  (root, bend) =
    (at(13.0, -2.0), if pose is :flying(_) { at(28.0, -7.0) } else { at(19.0, head.y + 8.0) })
  outline(pen, edge, 2.2, body_path)
  curve(pen, edge, 11.2, root, bend, head)
  dot(pen, edge, head.x, head.y, 7.8)
  curve(pen, plumage.neck, 9.0, root, bend, head)
  shape(pen, plumage.body, body_path)
  if pose is not :flying(_) {
    shape(pen, plumage.wing, "M-23-4Q-8-10 7-6Q13 3 3 7Q-14 9-23-4")
  }

  collar = if pose is :flying(_) { at(25.0, -6.0) } else { at(17.0, -12.0) }
  dot(pen, ribbon_of(goose), collar.x, collar.y, 3.4)
  for side in [-7.5, 7.5] {
    polygon(pen, ribbon_of(goose), [collar, collar + at(side, -5.0), collar + at(side, 5.0)])
  }
}

fn face(pen: Pen, figure: Figure, head: Point) {
  plumage = plumage_of(figure.goose)
  polygon(pen, plumage.beak, [head + at(4.0, -4.0), head + at(16.0, 2.0), head + at(4.0, 4.5)])
  dot(pen, plumage.neck, head.x, head.y, 6.7)
  if plumage == :canada { oval(pen, "#ffffff", head.x, head.y + 0.5, 3.8, 5.4) }
  if figure.pose == :asleep {
    line(pen, ink, 1.2, [head + at(-1.0, -1.0), head + at(1.0, 0.3), head + at(3.0, -1.0)])
  } else {
    dot(pen, ink, head.x + 1.5, head.y - 1.5, 1.5)
  }
}

// `raised` is 1 at the top of a beat and -1 at the bottom.
fn wing(pen: Pen, color: Str, raised: F64, ahead: F64) {
  pen.save()
  pen.translate(ahead, -5.0)
  pen.scale(1.0, raised * 0.8 + 0.22)
  path = "M10 0Q16-24-14-46Q-13-38-17-35Q-13-28-18-24Q-13-18-17-13Q-12-8-14 0"
  outline(pen, edge, 2.0, path)
  shape(pen, color, path)
  pen.restore()
}

fn sweat(pen: Pen, head: Point, time: F64) {
  for i in 0..2 {
    flown = (time * 1.4 + F64(i) * 0.5).floor_mod(1.0)
    drop = head + at(-5.0 - flown * 14.0, -10.0 - flown * 22.0 + flown * flown * 20.0)
    oval(pen, "#3d9be0", drop.x, drop.y, 2.0, 3.0)
  }
}

// A gosling that hasn't fledged. `growth` runs from 0 to 1.
pub fn chick(pen: Pen, goose: Goose, growth: F64) {
  size = 0.75 + growth * 0.6
  pen.save()
  pen.scale(size, size)
  shape(pen, "#f0cf55", "M-14-6Q-8-9 0-9Q12-8 11 2Q9 10-2 9Q-13 8-14-6")
  polygon(pen, "#f29433", [at(11.0, -16.0), at(19.0, -12.0), at(11.0, -10.0)])
  dot(pen, "#f9e27a", 7.0, -13.0, 7.0)
  dot(pen, ink, 9.0, -15.0, 1.3)
  outline(pen, ribbon_of(goose), 2.4, "M2-7Q7-4 11-7")
  pen.restore()
}
