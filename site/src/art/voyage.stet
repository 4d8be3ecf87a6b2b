// The flight. Everything here follows from how far the playback has got, so it can be wound back.
import ../rules/flight { Flight }
import ../rules/journey { Journey }
import ../rules/palace { Corner }
import ../rules/rigging { Rope, rope_count }
import ../rules/route
import ../rules/season { Residence }
import ../rules/training
import ./bird { Figure }
import ./building { Prop, Stance }
import ./landscape
import ./legs { Leg, landing, lift_off }
import ./pen {
  Pen, Point, at, block, curve, height, line, outline, placed, scatter, shape, tag, width,
}
import ./sky

// An instant of the playback, which is `part` of the way from one league's state to the next's.
// `league` runs on past the ends of the leg, while the palace lifts off and lands.
data Instant { leg: Leg, league: F64, before: Flight, after: Flight, part: F64, altitude: F64 }

fn instant_at(journey: Journey, position: F64) -> Instant {
  leg = legs.leg_at(journey, position)
  league = position - leg.delay
  flown = league.floor().to_int_clamped()
  climbed = smooth((league - F64(leg.from) + lift_off) / lift_off)
    * smooth((F64(leg.to) + landing - league) / (landing - 1.0))
  Instant {
    leg,
    league,
    before: leg.flight_at(journey, flown),
    after: leg.flight_at(journey, flown + 1),
    part: league - league.floor(),
    altitude: if leg.from == leg.to { 0.0 } else { climbed },
  }
}

fn smooth(part: F64) -> F64 {
  t = part.clamp(0.0, 1.0)
  t * t * (3.0 - 2.0 * t)
}

pub fn draw(pen: Pen, residence: Residence, journey: Journey, position: F64, time: F64) {
  now = instant_at(journey, position)
  landscape.draw(pen, distance(now), now.altitude, time)
  storm = storminess(now.before, now.league) * now.altitude
  block(pen, "rgb(52 60 92 / {storm * 0.5})", 0.0, 0.0, width, height)

  stance = stance_at(now, time + storm * time.sin() * 0.3)
  has_landed = now.league > F64(now.leg.to) and now.leg.to > now.leg.from
  if has_landed and now.before.status() == :grounded {
    parasol(pen, stance, smooth(now.league - F64(now.leg.to)))
  }

  for rope in 0..rope_count {
    if not is_in_front(rope) { draw_rope(pen, now, stance, rope, time) }
  }

  building.draw(pen, stance, residence, props_at(now), time)
  for rope in 0..rope_count {
    if is_in_front(rope) { draw_rope(pen, now, stance, rope, time) }
  }

  draw_geese(pen, journey, now, stance, time)
  if storm > 0.3 { sky.rain(pen, time, 0.7) }
  if has_landed and now.before.status() == :arrived and now.altitude < 0.3 { confetti(pen, time) }
}

// The country gathers speed, and then runs behind the leagues by what it will take to slow to a
// stop. Until then it mustn't depend on where the leg ends, or it would jump at each choice.
fn distance(now: Instant) -> F64 {
  (from, to) = (F64(now.leg.from), F64(now.leg.to))
  gone = min(now.league, to) - from + lift_off
  ramp = 2.0 * lift_off + landing
  covered = if gone < ramp { gone * gone / (2.0 * ramp) } else { gone - ramp / 2.0 }
  landed = ((now.league - to) / landing).clamp(0.0, 1.0)
  to - max(0.0, to - from - covered) * (1.0 - landed).powi(2)
}

fn storminess(flight: Flight, league: F64) -> F64 {
  flight.squalls.sum(squall => {
    since = league - F64(squall.start)
    smooth(since + 1.0) * smooth(F64(route.squall_leagues) - since)
  })
}

fn stance_at(now: Instant, time: F64) -> Stance {
  tilt = tilt_of(now.before) + (tilt_of(now.after) - tilt_of(now.before)) * smooth(now.part)
  sway = at((time * 1.1).sin() * 0.012, 0.0)
  Stance {
    origin: at(430.0, 545.0 + ((time * 1.6).sin() * 4.0 - 42.0) * now.altitude),
    scale: 0.84,
    tilt: (tilt + sway) * now.altitude,
  }
}

// A rigid floor can't sag at two opposite corners, so the lowest one counts extra.
fn tilt_of(flight: Flight) -> Point {
  low = flight.lowest_corner()
  var degrees = direction(low) * F64(flight.sag(low))
  for corner in Corner.all {
    degrees = degrees + direction(corner) * F64(flight.sag(corner))
  }

  at(
    (degrees.x / 4.0).clamp(-15.0, 15.0).to_radians(),
    (degrees.y / 6.0).clamp(-5.0, 7.0).to_radians(),
  )
}

fn direction(corner: Corner) -> Point {
  at(if corner.is_right { 1.0 } else { -1.0 }, if corner.is_front { 1.0 } else { -1.0 })
}

fn props_at(now: Instant) -> List<Prop> {
  var props = building.props_of(now.before.palace)
  for i, next in building.props_of(now.after.palace) {
    props[i].place = props[i].place + (next.place - props[i].place) * now.part
  }

  props
}

fn is_in_front(rope: Rope) -> Bool { 4 <= rope <= 10 }

// Where a rope's goose flies. The flock makes a ring, and each goose rises and falls with its rope.
fn post(stance: Stance, rope: Rope, time: F64) -> Point {
  angle = (F64(rope) * 30.0 - 135.0).to_radians()
  on_ring = at(angle.cos() * 315.0 - angle.sin() * 70.0 + 15.0, angle.sin() * 105.0 - 345.0)
  dip = stance.knot(rope) - Stance { ..stance, tilt: Point {} }.knot(rope)
  stance.origin + on_ring + dip * 0.7 + at(0.0, (time * 2.0 + F64(rope) * 1.9).sin() * 3.0)
}

fn draw_rope(pen: Pen, now: Instant, stance: Stance, rope: Rope, time: F64) {
  knot = stance.knot(rope)
  if now.before.rigging.holders[rope] is none {
    flap = (time * 3.0 + F64(rope)).sin() * 6.0
    curve(pen, "#8d6a3a", 1.6, knot, knot + at(-22.0, 4.0), knot + at(flap - 34.0, 34.0))
  } else {
    line(pen, "#7a5638", 1.6, [knot, post(stance, rope, time) + at(4.0, 8.0)])
  }
}

fn draw_geese(pen: Pen, journey: Journey, now: Instant, stance: Stance, time: F64) {
  for rope, holder in journey.leaving(now.leg.from).rigging.holders {
    goose = holder else continue
    weariness = F64(now.before.bird(goose).tiredness) / F64(training.spent)
    pose: bird.Pose = :flying(time * 10.0 + F64(rope) * 1.3)
    figure = Figure { goose, place: post(stance, rope, time), pose, weariness }
    if not now.before.rigging.has(goose)
        and journey.parting(goose, since: now.leg.from) is some(entry) {
      draw_leaver(pen, figure, now.league - F64(entry.league), entry.event is :follows(_, _), time)
    } else {
      bird.draw(pen, figure, time)
      tag(pen, goose.title, figure.place + at(-6.0, 24.0), plate: plate_for(weariness), size: 13.0)
    }
  }
}

fn plate_for(weariness: F64) -> Str {
  if weariness > 0.85 { "#ffab9a" } else if weariness > 0.65 { "#ffdf8a" } else { "#fffaf0c0" }
}

// A goose that has let go glides back and down, saying why.
fn draw_leaver(pen: Pen, figure: Figure, since: F64, is_following: Bool, time: F64) {
  place = figure.place + at(-since * since * 20.0, since * since * 4.0 - since * 6.0)
  if place.x < -100.0 { return }
  bird.draw(pen, Figure { ..figure, place, pose: :flying(0.7), faces_left: true }, time)
  remark = if is_following { "Wait for me, dear!" } else { "I'm done!" }
  tag(pen, remark, place + at(0.0, -44.0), plate: "#8c2f4b", color: "#ffffff", size: 17.0)
}

// Nobody is ever hurt, since the Queen has a very large parasol.
fn parasol(pen: Pen, stance: Stance, opened: F64) {
  placed(pen, stance.project(0.0, 255.0, 0.0), max(0.01, opened), 0.0, () => {
    outline(pen, "#7a4a2b", 5.0, "M0 0V-232")
    shape(
      pen,
      "#dd5f84",
      "M-190-110Q-150-220 0-220T190-110Q152-132 114-110Q76-132 38-110Q0-132-38-110Q-76-132-114-110Q-152-132-190-110",
    )
    shape(
      pen,
      "#fff3ea",
      "M0-220Q-95-200-114-110Q-76-132-38-110Q-30-190 0-220Q95-200 114-110Q76-132 38-110Q30-190 0-220",
    )
  })
}

fn confetti(pen: Pen, time: F64) {
  for i in 0..80 {
    y = (scatter(i) * height + time * (50.0 + scatter(i + 9) * 50.0)).floor_mod(height)
    place = at(scatter(i + 120) * width + (time * 2.0 + F64(i)).sin() * 12.0, y)
    placed(pen, place, 1.0, time * 3.0 + F64(i), () => {
      block(pen, building.color_of(Corner.all[i % 4]), -5.0, -2.5, 10.0, 5.0)
    })
  }
}
