// The palace grounds, without the geese.
import ../rules/palace { Palace }
import ../rules/season { Residence }
import ../rules/training { Weather }
import ./building { Stance }
import ./pen { Pen, at, block, curve, dot, height, line, outline, oval, scatter, shape, width }
import ./sky

pub fn draw(pen: Pen, residence: Residence, palace: Palace, weather: Weather, time: F64) {
  heavens(pen, weather, time)
  sky.hills(pen, "#a9c9b0", 250.0, 22.0, 300.0)
  sky.hills(pen, "#97c27f", 295.0, 12.0, 40.0)
  for i in 0..9 {
    sky.fir(
      pen,
      at(470.0 + F64(i) * 51.0, 312.0 + scatter(i) * 10.0),
      0.5 + scatter(i + 3) * 0.25,
      "#5f9a6b",
    )
  }

  sky.hills(pen, "#a8d081", 325.0, 5.0, 500.0)
  flowers(pen)
  oval(pen, "#e9dcb8", 232.0, 358.0, 205.0, 52.0)
  building.draw(
    pen,
    Stance { origin: at(230.0, 335.0), scale: 0.74 },
    residence,
    building.props_of(palace),
    time,
  )
  outline(pen, "#e9dcb8", 44.0, "M400 372Q470 420 600 418T930 418")
  pond(pen, time)
  sky.tree(pen, at(38.0, 490.0), 1.35, "#d9483f")
}

fn heavens(pen: Pen, weather: Weather, time: F64) {
  match weather {
    :rainy => sky.wash(pen, "#7f91a8", "#c9d3d8", depth: 300.0)
    :scorching => sky.wash(pen, "#f4b66a", "#fdeec0", depth: 300.0)
    :fair | :breezy => sky.wash(pen, "#7fbfe8", "#e4f3f0", depth: 300.0)
  }

  if weather != :rainy {
    sky.sun(pen, at(815.0, 70.0), if weather == :scorching { 48.0 } else { 30.0 })
  }

  match weather {
    :fair => sky.clouds(pen, "#ffffffd0", 4, time * 6.0, 130.0)
    :breezy => sky.clouds(pen, "#ffffffd0", 7, time * 45.0, 130.0)
    :rainy => sky.clouds(pen, "#6c7b92", 11, time * 12.0, 90.0)
    :scorching => {}
  }
}

// The part of the weather that comes in front of everything else.
pub fn air(pen: Pen, weather: Weather, time: F64) {
  match weather {
    :fair => {}
    :breezy => sky.gusts(pen, time)
    :scorching => block(pen, "#ffb03020", 0.0, 0.0, width, height)
    :rainy => {
      block(pen, "#46587a28", 0.0, 0.0, width, height)
      sky.rain(pen, time, 0.15)
    }
  }
}

fn flowers(pen: Pen) {
  for i in 0..70 {
    (x, y) = (scatter(i + 100) * width, 345.0 + scatter(i + 300) * 290.0)
    line(pen, "#8bb968", 2.0, [at(x - 4.0, y - 6.0), at(x, y), at(x + 3.0, y - 7.0)])
    if i % 3 == 0 {
      dot(pen, if i % 2 == 0 { "#fffdf0" } else { "#f7d458" }, x + 3.0, y - 8.0, 2.6)
    }
  }
}

fn pond(pen: Pen, time: F64) {
  oval(pen, "#8bb968", 752.0, 562.0, 182.0, 88.0)
  oval(pen, "#78bcd8", 752.0, 564.0, 174.0, 80.0)
  for i in 0..8 {
    x = 630.0 + scatter(i + 11) * 220.0 + (time + F64(i)).sin() * 5.0
    y = 510.0 + F64(i) * 15.0
    line(pen, "#b5e0ee", 2.0, [at(x, y), at(x + 24.0, y)])
  }

  for i in 0..5 {
    foot = at(852.0 + F64(i) * 9.0, 502.0 + F64(i) * 4.0)
    tip = foot + at((time * 1.3 + F64(i)).sin() * 3.0, -34.0 - scatter(i) * 14.0)
    curve(pen, "#5a8f4e", 2.0, foot, foot - at(0.0, 20.0), tip)
    oval(pen, "#7a5638", tip.x, tip.y, 2.8, 8.0)
  }
}
