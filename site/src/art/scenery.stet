// The garden itself, with nobody in it.
import ../story/things { Spot }
import ./colors { blue, brown, cream, grass, green, pink, red, sky, teal, white, wood, yellow }
import ./pen { Pen, box_path }

pub const width = 732.0
pub const height = 300.0

// People at the four spots stand on this line.
pub const ground = 280.0

pub fn middle_of(spot: Spot) -> F64 { width * (F64(Int(spot)) + 0.5) / 4.0 }

// The clouds are in a different place each day.
pub fn garden(pen: Pen, day: Int) {
  open_sky(pen, width)
  for i in 0..3 {
    cloud(pen, F64((day * 97 + i * 260).floor_mod(780)) - 24.0, 52.0 + 17.0 * F64(i))
  }

  pen.shape("M-10 150 V96 q14 -26 38 -12 q26 -18 40 8 q28 0 22 30 q20 4 16 28Z", green)
  pen.shape("M430 150 q-6 -30 22 -28 q14 -24 38 -6 q30 -6 28 34Z", green)
  fence(pen, -6, width, 128, 196)
  pen.box(-5, 194, width + 10.0, 120, grass)
  pond(pen)
  for x in [222.0, 326.0, 274.0] { rose_bush(pen, x) }
  for x in [392, 452, 512] { pen.wash("M{x} 196 h26 l-4 104 h-36Z", "#b9df86") }
  patio(pen)
  for (x, y) in [(18, 288), (188, 262), (352, 292), (372, 232)] { tuft(pen, x, y) }
}

pub fn open_sky(pen: Pen, across: F64) {
  pen.wash(box_path(0, 0, across, height), sky)
  pen.halftone(across + 8.0, 14, "#a3d5e8")
}

pub fn cloud(pen: Pen, x: F64, y: F64) {
  pen.shape("M{x} {y} q-12 -12 4 -16 q6 -16 22 -8 q16 -8 22 8 q18 2 8 16Z", white)
}

pub fn fence(pen: Pen, left: F64, right: F64, top: F64, bottom: F64) {
  var x = left
  while x < right {
    pen.shape("M{x} {bottom} V{top + 8.0 + 2.0 * x.sin()} l11 -9 l11 9 V{bottom}Z", wood)
    pen.line("M{x + 8.0} {top + 30.0 + 12.0 * x.cos()} v11", color: "#c79b5d", width: 1.4)
    x += 22.0
  }
}

pub fn tuft(pen: Pen, x: Int, y: Int) {
  pen.line("M{x} {y} l-4 -6 m4 6 v-9 m0 9 l5 -6", color: green, width: 1.6)
}

fn pond(pen: Pen) {
  pen.shape("M20 232 Q24 208 96 210 Q176 208 174 234 Q168 258 100 256 Q18 258 20 232Z", blue)
  pen.line("M84 222 h22 M132 244 h18 M44 238 h16", color: white, width: 1.6)
  pen.oval(148, 224, 11, 4, green)
  pen.line("M16 230 l-3 -34 M24 222 l2 -34", color: green)
  pen.tube("M13 198 l-1 -9 M26 190 v-9", brown, 2.5)
}

fn rose_bush(pen: Pen, x: F64) {
  pen.at(x, 216, () => {
    pen.shape("M-26 0 q-14 -14 -2 -24 q-2 -20 18 -18 q12 -14 24 0 q20 2 14 20 q10 12 -2 22Z", green)
    for (left, up) in [(-16.0, -14.0), (-6.0, -32.0), (15.0, -24.0), (6.0, -10.0)] {
      pen.oval(left, up, 4.5, 4.5, if left < 0.0 { red } else { pink })
    }
  })
}

fn patio(pen: Pen) {
  pen.shape("M570 194 H740 V305 H548Z", cream)
  pen.line(
    "M565 220 H740 M558 254 H740 M622 194 L610 305 M676 194 L674 305",
    color: "#cdb98c",
    width: 1.5,
  )
  pen.box(690, 56, 60, 142, "#dd8266")
  pen.shape("M674 60 L740 2 V60Z", brown)
  pen.box(706, 84, 34, 42, sky)
  pen.line("M722 84 v42 M706 105 h34 M696 146 h14 M714 160 h14 M698 178 h14", width: 1.5)
}

pub fn bunting(pen: Pen) {
  colors = [red, yellow, teal, pink, white]
  for swag in 0..3 {
    left = 244.0 * F64(swag)
    pen.line("M{left} 70 q122 50 244 0", width: 1.5)
    for i in 0..9 {
      along = (F64(i) + 0.5) / 9.0
      pen.at(
        left + 244.0 * along,
        70.0 + 100.0 * along * (1.0 - along),
        turn: 0.4 - 0.8 * along,
        () => { pen.shape("M-9 0 H9 L0 18Z", colors[(swag + i) % 5]) },
      )
    }
  }
}
