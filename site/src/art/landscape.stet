// The sky and the country that pass behind the palace on its way south.
import ../rules/route { LandingPlace, Region }
import ./pen {
  Pen, Point, at, block, curve, gold, height, outline, oval, placed, scatter, shape, tag, width,
}
import ./sky

// A band of country. Nearer ones are larger and pass faster, and drop further as the palace climbs.
pub table Layer | spacing: F64 | level: F64 | drop: F64 {
  far           | 44.0         | 400.0      | 95.0
  middle        | 84.0         | 455.0      | 160.0
  near          | 150.0        | 505.0      | 330.0
}

// `league` is how far south the palace is, and `altitude` runs from 0 on the ground to 1.
pub fn draw(pen: Pen, league: F64, altitude: F64, time: F64) {
  day = (league / F64(route.length)).clamp(0.0, 1.0)
  dusk = day * day * day
  sky.wash(
    pen,
    mix((110, 182, 232), (124, 120, 196), dusk),
    mix((232, 244, 238), (255, 200, 150), dusk),
    depth: 450.0,
  )
  sky.sun(pen, at(90.0 + day * 730.0, 330.0 - (day * 2.8 + 0.3).sin() * 270.0), 32.0)
  sky.clouds(pen, "#ffffffa0", 6, league * 55.0 + time * 4.0, 260.0)
  for layer in Layer.all {
    band(pen, layer, league, layer.level + layer.drop * altitude, time)
    if layer == :far { block(pen, "#dcebf248", 0.0, 0.0, width, height) }
  }
}

fn mix(from: (Int, Int, Int), to: (Int, Int, Int), part: F64) -> Text {
  "color-mix(in srgb, rgb({to.0} {to.1} {to.2}) {(part * 100.0).round()}%, rgb({from.0} {from.1} {from.2}))"
}

// Each league of a band is a mound with something on it. Where there are no mounds, the sea shows.
fn band(pen: Pen, layer: Layer, league: F64, level: F64, time: F64) {
  size = layer.spacing / 100.0
  reach = width / 2.0 / layer.spacing + 3.0
  (first, last) = ((league - reach).to_int_clamped(), (league + reach).to_int_clamped())
  block(
    pen,
    if layer == :far { "#5fa8cf" } else { "#4a9bc9" },
    0.0,
    level + 8.0 * size,
    width,
    height,
  )
  for i in first..=last {
    foot = at(width / 2.0 + (F64(i) - league) * layer.spacing, level)
    mound(pen, route.region_at(i), foot - at(0.0, scatter(i + 60) * 14.0 * size), size, layer)
  }

  for i in first..=last {
    foot =
      at(width / 2.0 + (F64(i) - league + scatter(i) * 0.5) * layer.spacing, level + 6.0 * size)
    landmark(pen, route.region_at(i), foot, size, i + 1000 * Int(layer), time)
  }

  for place in LandingPlace.all {
    if layer == :far or not (first <= place.league <= last) { continue }
    foot = at(width / 2.0 + (F64(place.league) - league) * layer.spacing, level)
    placed(pen, foot, size, 0.0, () => landing_place(pen, place, layer))
  }
}

// A green that's wide enough for the palace. The near one has its flag out of the palace's way.
fn landing_place(pen: Pen, place: LandingPlace, layer: Layer) {
  oval(pen, "#e9dcb8", 0.0, 48.0, 210.0, 68.0)
  oval(pen, "#a8d081", 0.0, 46.0, 196.0, 60.0)
  placed(pen, at(if layer == :near { 170.0 } else { 0.0 }, 40.0), 1.0, 0.0, () => {
    outline(pen, "#7a5638", 3.0, "M0 0V-150")
    shape(pen, gold, "M1-150H62L50-132L62-114H1z")
    tag(pen, "{place.league}", at(26.0, -133.0), plate: "#00000000", size: 24.0)
  })
}

table ground_color(region: Region, layer: Layer) -> Str {
  :meadows | :middle => "#97c27f"
  :meadows | _       => "#a8d081"
  :forest  | :middle => "#5f9a6b"
  :forest  | _       => "#79ad72"
  :peaks   | :middle => "#8e97a8"
  :peaks   | _       => "#a5adb8"
  _        | :middle => "#cdbf72"
  _        | _       => "#dfcf88"
}

fn mound(pen: Pen, region: Region, foot: Point, size: F64, layer: Layer) {
  if region == :sea { return }
  placed(pen, foot, size, 0.0, () => {
    shape(pen, ground_color(region, layer), "M-560 600C-230 160-170-8 0-8S230 160 560 600")
  })
}

fn landmark(pen: Pen, region: Region, foot: Point, size: F64, number: Int, time: F64) {
  luck = scatter(number + 17)
  match region {
    :meadows => if luck < 0.3 {
      cottage(pen, foot, size)
    } else {
      sky.tree(pen, foot, size * (0.4 + luck * 0.4), "#d9483f")
    }
    :forest => {
      sky.fir(pen, foot, size * (1.0 + luck * 0.5), "#3d7a58")
      sky.fir(pen, foot + at(45.0, 22.0) * size, size * (1.3 - luck * 0.4), "#2f6a4c")
    }
    :peaks => if number % 2 == 0 and size < 1.0 {
      mountain(pen, foot, (0.5 + luck * 0.7) * (0.9 + size * 0.3))
    }
    :sea => wave(
      pen,
      foot + at((time + luck * 9.0).sin() * 5.0, (20.0 + luck * 70.0) * size),
      size,
      luck < 0.12,
    )
    :groves => sky.tree(pen, foot + at(0.0, luck * 24.0 * size), size * 0.8, "#ff9a26")
  }
}

fn cottage(pen: Pen, foot: Point, size: F64) {
  placed(pen, foot, size, 0.0, () => {
    block(pen, "#fbf0dc", -20.0, -24.0, 40.0, 24.0)
    block(pen, "#7a5638", -4.0, -15.0, 9.0, 15.0)
    shape(pen, "#c0604a", "M-26-22L-14-42H8V-48H14V-42L26-22z")
  })
}

fn mountain(pen: Pen, foot: Point, size: F64) {
  placed(pen, foot, size, 0.0, () => {
    shape(pen, "#8c95ab", "M-250 212L0-170L250 212z")
    shape(pen, "#737d96", "M0-170L250 212H90L30 40L38-10L6-60L18-96z")
    shape(pen, "#ffffff", "M0-170L36-115L18-124L4-106L-12-124L-36-115z")
  })
}

fn wave(pen: Pen, place: Point, size: F64, has_boat: Bool) {
  curve(
    pen,
    "#c6e8f5",
    2.5 * size,
    place - at(22.0 * size, 0.0),
    place + at(0.0, 9.0 * size),
    place + at(22.0 * size, 0.0),
  )
  if not has_boat { return }
  placed(pen, place, size, 0.0, () => {
    shape(pen, "#7a4a2b", "M-20-8H22L14 2H-14z")
    shape(pen, "#fffdf8", "M2-46L19-11H2zM-1-38V-11H-16z")
  })
}
