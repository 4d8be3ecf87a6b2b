// The Queen's furniture. Each piece stands on the origin, and is about one tile wide.
import ../rules/palace { Piece }
import ./pen { Pen, block, dot, gold, outline, oval, shape }

const walnut = "#7a4a2b"
const velvet = "#b8324b"
const china = "#fffdf8"

pub fn draw(pen: Pen, piece: Piece) {
  oval(pen, "#3a2f3d30", 0.0, 0.0, 22.0, 6.0)
  match piece {
    :trolley => trolley(pen)
    :globe => globe(pen)
    :piano => piano(pen)
    :bath => bath(pen)
    :clock => clock(pen)
    :bust => bust(pen)
    :throne => throne(pen)
    :bed => bed(pen)
  }
}

fn trolley(pen: Pen) {
  outline(pen, walnut, 3.0, "M-16-4V-24H16V-4M-16-11H16M16-24l6-6")
  for x in [-14.0, 14.0] { dot(pen, gold, x, -3.0, 4.0) }
  oval(pen, "#4f86c6", -4.0, -32.0, 8.0, 7.0)
  outline(pen, "#4f86c6", 2.5, "M-11-31l-6-6M3-35q7 1 0 7M-4-39v-2")
  shape(pen, china, "M7-31h8q0 6-4 6t-4-6")
}

fn globe(pen: Pen) {
  outline(pen, walnut, 3.5, "M-10-1L0-9L10-1M0-9V-16")
  dot(pen, "#58a7d1", 0.0, -30.0, 13.0)
  shape(pen, "#7fbf6a", "M-8-38q8-4 8 2t-3 8t-5-3zM4-30q8-2 6 5t-6 3z")
  outline(pen, gold, 2.5, "M7-45A16 16 0 0 1-7-15")
}

fn piano(pen: Pen) {
  outline(pen, "#2b2430", 3.5, "M-19-1V-16M18-1V-16M2-3V-16")
  shape(pen, "#463c4e", "M-17-27L19-49L22-46L2-27z")
  outline(pen, gold, 1.5, "M15-27V-42")
  block(pen, "#2b2430", -24.0, -28.0, 48.0, 14.0, round: 4.0)
  block(pen, china, -23.0, -22.0, 24.0, 5.0)
  outline(pen, "#2b2430", 1.4, "M-19-22v2M-15-22v2M-9-22v2M-5-22v2")
}

fn bath(pen: Pen) {
  outline(pen, gold, 3.0, "M-14-7l-3 6M14-7l3 6M-20-24V-38q6-5 8 2")
  for x in [-6.0, 3.0, 11.0] { dot(pen, "#d3eefb", x, -26.0, 6.0) }
  dot(pen, "#ffd23f", 8.0, -34.0, 4.0)
  shape(pen, "#7cc4c9", "M-23-24H23Q22-5 10-5H-10Q-22-5-23-24")
  outline(pen, china, 3.5, "M-24-24H24")
}

fn clock(pen: Pen) {
  shape(pen, walnut, "M-11 0V-8H-8V-36H-11V-52Q0-63 11-52V-36H8V-8H11V0z")
  dot(pen, china, 0.0, -46.0, 7.5)
  outline(pen, "#2b2430", 1.3, "M0-51V-46L4-44")
  outline(pen, gold, 1.5, "M0-33V-17")
  dot(pen, gold, 0.0, -15.0, 3.5)
}

fn bust(pen: Pen) {
  shape(pen, "#8f89a0", "M-11 0V-4H-7V-22H-11V-26H11V-22H7V-4H11V0z")
  shape(pen, china, "M-11-26Q-10-35-2-35V-45Q-2-52 4-51Q8-50 8-47L16-44L4-43V-35Q11-33 11-26z")
  outline(pen, "#6aa35a", 2.5, "M-3-47q3-6 9-4")
}

fn throne(pen: Pen) {
  shape(pen, gold, "M-16 0V-24H-13V-46L-7-43L0-54L7-43L13-46V-24H16V0H11V-9H-11V0z")
  block(pen, velvet, -9.0, -40.0, 18.0, 22.0, round: 5.0)
  block(pen, "#d84a63", -13.0, -20.0, 26.0, 8.0, round: 3.0)
}

fn bed(pen: Pen) {
  block(pen, china, -21.0, -26.0, 15.0, 10.0, round: 5.0)
  block(pen, "#7a62b8", -22.0, -19.0, 44.0, 14.0, round: 4.0)
  outline(pen, walnut, 3.0, "M-22-1V-46M22-1V-46")
  shape(pen, "#7a62b8", "M-25-51H25V-43q-6 6-12.5 0q-6 6-12.5 0q-6 6-12.5 0q-6 6-12.5 0z")
}
