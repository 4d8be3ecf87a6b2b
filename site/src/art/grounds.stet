// The flock in the palace grounds, each goose at the outing that's planned for it this week.
import math { tau }
import ../rules/goose { Goose }
import ../rules/plan
import ../rules/training { Outing }
import ./bird { Figure }
import ./pen { Pen, Point, at, easing, gold, line, outline, oval, placed, shape, tag }

// `outing` is none for a gosling that's still in the nest, which has had `care` weeks of care.
pub data Resident { goose: Goose, outing: Outing?, weariness: F64, care: Int }

// Where each goose has got to. One whose outing changes flies over to the new one.
pub type Grounds { figures: Map<Goose, Figure> = Map() }

pub fn Grounds.new() -> Grounds { Grounds {} }

pub fn Grounds.move(edit self, residents: [Resident], time: F64, seconds: F64) {
  for resident in residents {
    company = residents.filter(other => other.outing == resident.outing)
    number = company.count(other => Int(other.goose) < Int(resident.goose))
    var figure = station(resident, Seat { number, count: company.size }, time)
    if @figures.get(resident.goose) is some(last) and resident.outing is not none {
      gap = figure.place - last.place
      figure.place = last.place + gap * easing(seconds, 4.0)
      if (gap * (1.0 - easing(seconds, 4.0))).length() > 30.0 {
        figure.pose = :flying(time * 14.0)
        figure.faces_left = gap.x < 0.0
      }
    }

    @figures[resident.goose] = figure
  }
}

// A goose's number among the `count` that share its outing.
data Seat { number: Int, count: Int }

// Where a goose belongs, and what it does there.
fn station(resident: Resident, seat: Seat, time: F64) -> Figure {
  goose = resident.goose
  figure = match resident.outing {
    none => Figure { goose, place: nest(goose), pose: :standing }
    some(:rest) => resting(goose, seat, resident.weariness > 0.15)
    some(:paddle) => paddling(goose, seat, time)
    some(:laps) => circling(goose, seat, time)
    some(:haul) => hauling(goose, seat, time)
    some(:nursery) => nursing(goose)
  }

  Figure { ..figure, size: 0.92, weariness: resident.weariness }
}

fn resting(goose: Goose, seat: Seat, is_sleepy: Bool) -> Figure {
  place = spot(at(70.0, 462.0), seat.number, 4, 80.0, if seat.count > 8 { 67.0 } else { 92.0 })
  Figure {
    goose,
    place,
    pose: if is_sleepy { :asleep } else { :standing },
    faces_left: seat.number % 3 == 2,
  }
}

fn paddling(goose: Goose, seat: Seat, time: F64) -> Figure {
  sway = time * 0.5 + F64(seat.number) * 2.1
  place = spot(at(645.0, 512.0), seat.number, 4, 70.0, 44.0) + at(sway.sin() * 10.0, 0.0)
  Figure { goose, place, pose: :swimming, faces_left: sway.cos() < 0.0 }
}

fn circling(goose: Goose, seat: Seat, time: F64) -> Figure {
  lap = time * 0.4 + tau * F64(seat.number) / F64(seat.count)
  place = at(640.0 + lap.cos() * 195.0, 135.0 + lap.sin() * 78.0)
  Figure {
    goose,
    place,
    pose: :flying(time * 9.0 + F64(seat.number) * 1.7),
    faces_left: lap.sin() > 0.0,
  }
}

fn hauling(goose: Goose, seat: Seat, time: F64) -> Figure {
  beat = time * 13.0 + F64(seat.number) * 1.7
  lurch = at((beat / 26.0).sin() * 8.0, beat.cos() * 2.0)
  Figure {
    goose,
    place: spot(at(470.0, 312.0), seat.number, 6, 74.0, 52.0) + lurch,
    pose: :flying(beat),
  }
}

fn nursing(parent: Goose) -> Figure {
  gosling = parent.gosling() else parent
  is_on_right = gosling.parents()?.1 == parent
  place = nest(gosling) + at(if is_on_right { 62.0 } else { -62.0 }, -10.0)
  Figure { goose: parent, place, pose: :standing, faces_left: is_on_right }
}

// A place in staggered rows.
fn spot(first: Point, seat: Int, per_row: Int, across: F64, down: F64) -> Point {
  (column, row) = (seat % per_row, seat / per_row)
  first + at((F64(column) + F64(row % 2) * 0.4) * across, F64(row) * down)
}

// The nests are far enough apart that no parent's head reaches the name of the one behind.
table nest(gosling: Goose) -> Point {
  :pip  => Point { x: 470.0, y: 448.0 }
  :moss => Point { x: 470.0, y: 527.0 }
  else  => Point { x: 470.0, y: 606.0 }
}

// The goose that's drawn at a point, if any.
pub fn Grounds.goose_at(self, point: Point) -> Goose? {
  nearest = try @figures.values().min_by(figure => (figure.place - point).length().to_int_clamped())
  if (nearest.place - point).length() < 45.0 { nearest.goose } else { none }
}

pub fn Grounds.draw(self, pen: Pen, residents: [Resident], chosen: Goose, time: F64) {
  for gosling in Goose.all.filter(goose => goose.is_gosling()) {
    oval(pen, "#b98f4f", nest(gosling).x, nest(gosling).y + 6.0, 26.0, 11.0)
    oval(pen, "#8d6a3a", nest(gosling).x, nest(gosling).y + 3.0, 19.0, 6.0)
  }

  from_the_back = residents.sorted_by(resident => @figures[resident.goose].place.y.to_int_clamped())
  for resident in from_the_back { draw_resident(pen, resident, @figures[resident.goose], time) }

  // The names go on last, so that a bird that comes close never hides one.
  for resident in from_the_back {
    below = if resident.outing is none { 22.0 } else { 29.0 }
    plate = if resident.goose == chosen { gold } else { "#fffaf0c8" }
    tag(
      pen,
      resident.goose.title,
      @figures[resident.goose].place + at(0.0, below),
      plate: plate,
      size: 14.0,
    )
  }
}

fn draw_resident(pen: Pen, resident: Resident, figure: Figure, time: F64) {
  if resident.outing is none {
    hop = max(0.0, (time * 4.0 + F64(Int(resident.goose))).sin() - 0.6) * 12.0
    growth = F64(resident.care) / F64(plan.weeks_to_fledge)
    placed(
      pen,
      figure.place - at(0.0, 4.0 + hop),
      1.0,
      0.0,
      () => bird.chick(pen, resident.goose, growth),
    )
    return
  }

  if resident.outing == :haul { sandbag(pen, figure.place, time) }
  bird.draw(pen, figure, time)
}

fn sandbag(pen: Pen, carrier: Point, time: F64) {
  knot = carrier + at(-12.0 + (time * 2.0 + carrier.y / 9.0).sin() * 3.0, 48.0)
  line(pen, "#8d6a3a", 1.6, [carrier, knot])
  placed(pen, knot, 1.0, 0.0, () => {
    shape(pen, "#b08a55", "M-5-4L-2 2Q-14 10-12 20Q0 26 12 20Q14 10 2 2L5-4z")
    outline(pen, "#6e5230", 2.0, "M-3 2H3")
  })
}
