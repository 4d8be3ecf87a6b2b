// Skies, weather, hills and trees.
import browser
import ./pen {
  Pen, Point, at, block, curve, dot, height, line, oval, placed, polygon, scatter, shape, width,
}

pub fn wash(pen: Pen, top: Str, bottom: Str, depth: F64 = height) {
  gradient = pen.create_linear_gradient(0, 0, 0, depth)
  gradient.add_color_stop(0, top)
  gradient.add_color_stop(1, bottom)
  pen.fill_style = gradient
  pen.fill_rect(0, 0, width, height)
}

pub fn sun(pen: Pen, center: Point, radius: F64) {
  for halo in [2.2, 1.5] { dot(pen, "#fff3c440", center.x, center.y, radius * halo) }
  dot(pen, "#fff4c9", center.x, center.y, radius)
}

// The clouds move left as `drift` grows, and the larger ones move faster.
pub fn clouds(pen: Pen, color: Str, count: Int, drift: F64, depth: F64) {
  for i in 0..count {
    size = 0.6 + scatter(i + 40) * 0.8
    x = (F64(i) * 347.0 - drift * size).floor_mod(width + 300.0) - 150.0
    placed(pen, at(x, 50.0 + scatter(i + 7) * depth), size, 0.0, () => {
      shape(
        pen,
        color,
        "M-60 10a17 17 0 0 1 6-33a27 27 0 0 1 48-14a22 22 0 0 1 38 10a19 19 0 1 1 18 37z",
      )
    })
  }
}

pub fn rain(pen: Pen, time: F64, slant: F64) {
  for i in 0..90 {
    y = (scatter(i) * height + time * 620.0).floor_mod(height)
    x = (scatter(i + 200) * width - y * slant).floor_mod(width)
    line(pen, "#ffffff80", 1.5, [at(x, y), at(x - 18.0 * slant, y + 18.0)])
  }
}

pub fn gusts(pen: Pen, time: F64) {
  for i in 0..9 {
    x = (scatter(i + 90) * width - time * 330.0).floor_mod(width + 200.0) - 100.0
    y = 40.0 + scatter(i + 30) * 380.0
    curve(pen, "#ffffffa0", 2.0, at(x, y), at(x + 40.0, y - 9.0), at(x + 90.0, y))
  }
}

// A line of rolling hills, filled down to the bottom of the picture.
pub fn hills(pen: Pen, color: Str, level: F64, swell: F64, shift: F64) {
  crest = List.filled_by(46, i => {
    x = F64(i) * 20.0
    at(x, level - swell * (((x + shift) / 130.0).sin() + 0.5 * ((x + shift) / 57.0).sin()))
  })

  polygon(pen, color, crest + [at(width, height), at(0.0, height)])
}

// A round tree, with fruit of the given color.
pub fn tree(pen: Pen, foot: Point, size: F64, fruit: Str) {
  placed(pen, foot, size, 0.0, () => {
    oval(pen, "#2f5a3a30", 0.0, 0.0, 30.0, 7.0)
    block(pen, "#7a5638", -4.0, -34.0, 8.0, 35.0, round: 3.0)
    for (x, y) in [(-17.0, -44.0), (17.0, -44.0)] { dot(pen, "#4b8b4f", x, y, 20.0) }
    dot(pen, "#5c9f58", 0.0, -58.0, 24.0)
    for (x, y) in [(-21.0, -42.0), (-6.0, -66.0), (8.0, -50.0), (24.0, -41.0)] {
      dot(pen, fruit, x, y, 3.6)
    }
  })
}

pub fn fir(pen: Pen, foot: Point, size: F64, color: Str) {
  placed(pen, foot, size, 0.0, () => {
    shape(pen, color, "M-3 0V-9H-23L-10-31H-17L-6-52H-11L0-76L11-52H6L17-31H10L23-9H3V0z")
  })
}
