// The things that Pip throws. Each is centered on the origin, and is about 50 units across.
import ../story/things { Thing }
import ./colors {
  blue, brown, cream, grass, green, grey, ink, orange, peach, pink, purple, red, teal, white, wood,
  yellow,
}
import ./faces
import ./pen { Pen, oval_path }

pub fn draw(pen: Pen, thing: Thing) {
  match thing {
    :ball => ball(pen)
    :report_card => report_card(pen)
    :phone => phone(pen)
    :gnome => gnome(pen)
    :frog => frog(pen)
    :teapot => teapot(pen)
    :pie => pie(pen)
    :sock => sock(pen)
    :diary => diary(pen)
    :clock => clock(pen)
    :paint => paint(pen)
    :hat => hat(pen)
    :wig => faces.wig(pen)
    :sausage => sausage(pen)
    :birthday_cake => birthday_cake(pen)
    :goose => goose(pen)
    :accordion => accordion(pen)
    :rocket => rocket(pen)
    :speech => speech(pen)
    :veil => veil(pen)
    :ring_box => ring_box(pen)
    :wedding_cake => wedding_cake(pen)
    :dress => dress(pen)
    :bouquet => bouquet(pen)
  }
}

fn ball(pen: Pen) {
  pen.oval(0, 0, 20, 20, red)
  pen.shape("M-19 -6 Q0 2 19 -6 Q21 0 19 6 Q0 14 -19 6 Q-21 0 -19 -6Z", white)
  pen.line("M-9 -13 q4 -3 8 -3", color: white)
}

fn report_card(pen: Pen) {
  pen.shape("M-18 -23 H10 L18 -15 V23 H-18Z", white)
  pen.line("M-12 -16 h16 M-12 -11 h22", width: 1.4)
  pen.line("M5 0 H-4 V15 M-4 7 h7 {oval_path(0, 7, 13, 13)}", color: red)
}

fn phone(pen: Pen) {
  pen.shape("M-12 -8 H12 L22 19 H-22Z", teal)
  pen.shape("M-26 -4 Q-28 -20 0 -20 Q28 -20 26 -4 H14 V-11 H-14 V-4Z", teal)
  pen.oval(0, 6, 9, 9, white)
  pen.dotted(oval_path(0, 6, 5, 5), ink, 2.2, 4.4)
}

fn gnome(pen: Pen) {
  pen.shape("M-14 22 Q-18 0 0 0 Q18 0 14 22Z", blue)
  for x in [-8.0, 8.0] { pen.oval(x, 23, 7, 3, brown) }
  pen.oval(0, -5, 11, 9, peach)
  pen.shape("M-11 -3 Q0 2 11 -3 Q10 10 0 17 Q-10 10 -11 -3Z", white)
  pen.shape("M-13 -9 L3 -33 L13 -9 Q0 -13 -13 -9Z", red)
  pen.line("M-4 -6 v1 M4 -6 v1")
}

fn frog(pen: Pen) {
  pen.tube("M-12 10 L-24 4 L-19 18 H-27 M12 10 L24 4 L19 18 H27", green, 4)
  pen.oval(0, 4, 19, 14, green)
  pen.wash(oval_path(0, 12, 10, 4), grass)
  for x in [-9.0, 9.0] {
    pen.oval(x, -11, 6.5, 6.5, white)
    pen.dot(x, -11, 2.3)
  }

  pen.line("M-11 1 Q0 8 11 1")
}

fn teapot(pen: Pen) {
  pen.tube("M-16 -6 C-32 -12 -32 12 -16 10 M16 8 Q25 6 28 -9", blue, 4)
  pen.oval(0, -16, 4, 4, white)
  pen.oval(0, 3, 20, 17, blue)
  pen.line("M-13 -9 Q0 -5 13 -9")
  pen.dotted("M-12 4 Q0 12 14 3", white, 4.5, 8.4)
}

fn pie(pen: Pen) {
  pen.shape("M-25 3 H25 L19 16 H-19Z", grey)
  pen.shape(
    "M-28 3 Q-20 -16 0 -16 Q20 -16 28 3 q-5 6 -11 1 q-6 6 -11 0 q-6 6 -12 0 q-5 6 -11 0 q-6 5 -11 -1Z",
    orange,
  )
  pen.line("M-9 -9 l-3 5 M0 -10 v6 M9 -9 l3 5")
}

fn sock(pen: Pen) {
  pen.shape("M-14 -23 H5 V4 L18 9 Q25 20 12 22 L-9 17 Q-16 14 -14 4Z", yellow)
  pen.line("M-11 -16 H2 M-11 -8 H2 M-11 0 H2", color: green, width: 3.6)
}

fn diary(pen: Pen) {
  pen.box(-17, -22, 35, 44, purple)
  pen.line("M-11 -22 V22")
  pen.shape("M2 8 C-14 -4 -3 -13 2 -5 C7 -13 18 -4 2 8Z", pink)
  pen.box(14, -4, 8, 9, yellow)
}

fn clock(pen: Pen) {
  pen.line("M-11 16 l-5 7 M11 16 l5 7", width: 3.5)
  for x in [-13.0, 13.0] { pen.oval(x, -16, 8, 7, yellow) }
  pen.oval(0, 2, 19, 19, red)
  pen.oval(0, 2, 13, 13, white)
  pen.line("M0 -6 V2 L6 6")
}

fn paint(pen: Pen) {
  pen.line("M-17 -10 C-20 -34 20 -34 17 -10")
  pen.shape("M-17 -12 V18 Q0 25 17 18 V-12Z", grey)
  pen.shape(
    "M-17 -12 Q0 -20 17 -12 V0 q-4 5 -7 -1 q-2 18 -8 2 q-5 -4 -8 4 q-5 4 -6 -4 h-5Z",
    purple,
  )
}

fn hat(pen: Pen) {
  pen.shape("M6 -4 Q10 -30 28 -27 Q24 -10 6 -4Z", yellow)
  pen.oval(0, 9, 29, 8, pink)
  pen.shape("M-15 7 C-17 -20 17 -20 15 7 Q0 12 -15 7Z", pink)
  for x in [-8.0, 0.0, 8.0] { pen.oval(x, 3, 4, 4, red) }
}

fn sausage(pen: Pen) {
  pen.shape("M-24 -6 l-9 -2 l6 -7Z M24 -6 l9 -2 l-6 -7Z", brown)
  pen.tube("M-19 -2 Q0 16 19 -2", "#b8553a", 14)
  pen.line("M-9 2 l-2 5 M0 4 v6 M9 2 l2 5", width: 1.6)
}

fn birthday_cake(pen: Pen) {
  pen.tube("M-16 -4 v-13 M-8 -4 v-16 M0 -4 v-13 M8 -4 v-16 M16 -4 v-13", white, 1.6)
  pen.oval(0, 19, 29, 4, white)
  pen.box(-23, -5, 46, 23, brown)
  pen.shape("M-24 -6 H24 V4 q-6 8 -12 0 q-6 8 -12 0 q-6 8 -12 0 q-6 8 -12 0Z", pink)
}

fn goose(pen: Pen) {
  pen.tube("M-8 16 v8 h6 M3 16 v8 h6", orange, 2)
  pen.shape("M22 -28 L36 -22 L22 -18Z", orange)
  pen.shape(
    "M-30 -6 Q-12 0 6 -4 Q4 -34 17 -32 Q28 -28 21 -17 Q14 -14 19 2 Q20 19 -4 19 Q-26 18 -30 -6Z",
    white,
  )
  pen.line("M-16 4 Q-6 15 7 5 M13 -29 l7 3")
  pen.dot(16, -24, 1.7)
}

fn accordion(pen: Pen) {
  pen.shape(
    "M-16 -14 l5 -5 l5 5 l6 -6 l6 6 l5 -5 l5 5 V14 l-5 5 l-5 -5 l-6 6 l-6 -6 l-5 5 l-5 -5Z",
    cream,
  )
  pen.line("M-11 -18 V18 M0 -19 V19 M11 -18 V18", width: 1.4)
  for x in [-28.0, 16.0] { pen.box(x, -19, 12, 38, red) }
  pen.dotted("M-22 -12 V14 M22 -12 V14", white, 4, 6)
}

fn rocket(pen: Pen) {
  pen.at(0, 0, turn: 0.6, () => {
    pen.tube("M6 10 V32", wood, 1.6)
    pen.line("M-2 14 q-8 6 -2 12")
    pen.box(-9, -14, 18, 29, white)
    pen.line("M-6 -3 L6 -8 M-6 9 L6 4", color: red, width: 4.5)
    pen.shape("M-14 -14 L0 -32 L14 -14Z", blue)
  })
}

fn speech(pen: Pen) {
  pen.shape("M-16 -24 H18 Q10 0 18 18 H-14 Q-22 0 -16 -24Z", cream)
  pen.tube("M-13 20 H21", cream, 6)
  pen.line("M-11 -17 h21 M-12 -10 h17 M-12 -3 h20 M-12 4 h14 M-11 11 h20", width: 1.3)
}

fn veil(pen: Pen) {
  pen.shape("M-10 -20 Q-16 4 -27 18 q7 9 14 2 q7 9 13 1 q7 8 13 -1 q8 7 14 -2 Q16 4 10 -20Z", white)
  pen.line("M-4 -12 L-11 14 M4 -12 L11 14", color: grey, width: 1.5)
  for x in [-9.0, 9.0, 0.0] { pen.oval(x, -20, 5, 5, pink) }
}

fn ring_box(pen: Pen) {
  pen.shape("M-17 17 V-6 Q-17 -16 0 -16 Q17 -16 17 -6 V17Z", red)
  pen.line("M-17 7 H17")
  pen.line("{oval_path(-4, -4, 5.5, 5.5)} {oval_path(4, -4, 5.5, 5.5)}", color: yellow)
  pen.box(-3, 5, 6, 6, yellow)
}

fn wedding_cake(pen: Pen) {
  for (half, y) in [(27.0, 9.0), (19.0, -7.0), (11.0, -23.0)] {
    pen.box(-half, y, 2.0 * half, 16, white)
    pen.dotted("M{5.0 - half} {y + 5.0} H{half - 2.0}", pink, 5, 6.2)
  }

  pen.shape("M0 -23 C-12 -32 -4 -38 0 -32 C4 -38 12 -32 0 -23Z", red)
}

fn dress(pen: Pen) {
  for x in [-13.0, 13.0] { pen.oval(x, -18, 7, 6, pink) }
  pen.shape(
    "M-9 -23 H9 L7 -7 Q24 2 27 19 q-7 8 -13 1 q-7 8 -14 0 q-7 8 -14 0 q-6 7 -13 -1 Q-24 2 -7 -7Z",
    pink,
  )
  for (x, y) in [(0, -7), (-11, 10), (11, 10)] { pen.shape("M{x} {y} l-6 -4 v8 l12 -8 v8Z", white) }
}

fn bouquet(pen: Pen) {
  pen.shape("M-22 -6 L-3 16 L-6 26 H6 L3 16 L22 -6Z", green)
  for (x, y, color) in [
    (-8.0, -18.0, yellow),
    (8.0, -18.0, pink),
    (-15.0, -6.0, pink),
    (15.0, -6.0, white),
    (0.0, -4.0, red),
  ] {
    pen.oval(x, y, 8.5, 8.5, color)
    pen.line("M{x - 2.0} {y} q2 -4 4 0", width: 1.4)
  }
}
