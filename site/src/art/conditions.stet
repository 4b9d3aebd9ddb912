// A thing in its condition. It's drawn by this one function when it goes up and when it comes down.
import ../story/things { Condition, Thing }
import ./colors { blue, ink, orange, red, white, yellow }
import ./lettering
import ./pen { Pen }
import ./props

// `time` is in seconds, and keeps the thing moving. One that has no condition is plain.
pub fn draw(pen: Pen, thing: Thing, state: Condition?, time: F64) {
  condition = state else return props.draw(pen, thing)
  if condition == :lit { flames(pen, time) }
  pen.at(0, 0, turn: tilt(condition, time), () => props.draw(pen, thing))
  match condition {
    :spinning => pen.at(
      0,
      0,
      turn: 6.0 * time,
      () => pen.line("M-33 -8 A34 34 0 0 1 -8 -33 M33 8 A34 34 0 0 1 8 33"),
    )
    :lit => {}
    :dripping => drips(pen, time)
    :warm => steam(pen, time)
    :blaring => notes(pen, time)
    :wriggling => pen.line(
      "M-34 -12 q-6 8 0 16 M-39 -9 q-3 5 0 10 M36 -8 q6 8 0 16 M41 -5 q3 5 0 10",
      width: 1.6,
    )
    :secret => stamp(pen)
    :fluttering =>
      pen.line("M-44 -8 q7 -6 14 0 M-46 4 q8 -6 15 0 M30 -16 q12 2 12 -6 q-2 -6 -6 -1", width: 1.6)
  }
}

fn tilt(condition: Condition, time: F64) -> F64 {
  match condition {
    :spinning => 6.0 * time
    :wriggling => 0.25 * (9.0 * time).sin()
    :blaring => 0.08 * (22.0 * time).sin()
    :fluttering => 0.3 * (3.0 * time).sin()
    :lit | :dripping | :warm | :secret => -0.1
  }
}

pub fn flames(pen: Pen, time: F64) {
  sway = 4.0 * (9.0 * time).sin()
  tongues = "M-20 0 Q-32 -16 {-21.0 + sway} -36 L-12 -25 Q-12 -40 {-sway} -50 Q10 -38 11 -26 L{21.0 + sway} -38 Q32 -14 20 0Z"
  pen.shape(tongues, orange)
  pen.at(0, 0, scale: 0.66, () => pen.wash(tongues, yellow))
}

fn drips(pen: Pen, time: F64) {
  for i, x in [-24.0, -8.0, 10.0, 25.0] {
    y = 8.0 + (26.0 * time + 13.0 * F64(i)) % 22.0
    pen.shape("M{x} {y} q8 11 0 11 q-8 0 0 -11Z", blue)
  }
}

fn steam(pen: Pen, time: F64) {
  for x in [-14.0, 0.0, 14.0] {
    pen.line("M{x} -22 q{7.0 * (4.0 * time + x).cos()} -5 0 -10 t0 -10", color: orange)
  }
}

fn notes(pen: Pen, time: F64) {
  for x in [-38.0, 33.0] {
    y = -20.0 + 4.0 * (7.0 * time + x).sin()
    pen.dot(x, y, 4)
    pen.line("M{x + 3.0} {y} v-15 l7 4", color: ink)
  }
}

fn stamp(pen: Pen) {
  pen.at(14, -22, turn: 0.3, () => {
    pen.box(-17, -7, 34, 14, red)
    lettering.write(pen, "Shh!", -11, -4, 8, color: white, weight: 1.9)
  })
}
