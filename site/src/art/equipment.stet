// What each activity needs. The origin is on the ground in the middle of the spot, and the host
// stands 55 units to its left.
import ../story/activities { Activity }
import ./colors {
  blue, brown, grass, green, grey, ink, navy, orange, pink, purple, red, slate, teal, white, wood,
  yellow,
}
import ./conditions
import ./pen { Pen }
import ./props

pub fn draw(pen: Pen, activity: Activity, time: F64) {
  match activity {
    :barbecue => barbecue(pen)
    :marrow => marrow(pen)
    :washing => washing_line(pen)
    :yoga => yoga_mat(pen)
    :nap => deck_chair(pen)
    :bonfire => bonfire(pen, time)
    :fishing => fishing_rod(pen)
    :band => drums(pen)
    :cricket => wicket(pen)
    :tea => tea_table(pen)
    :digging => hole(pen)
    :inspection => clipboard(pen)
    :trampoline => trampoline(pen)
    :statue => statue(pen)
    :photo => camera(pen)
    :toast => champagne(pen)
    :vows => arch(pen)
    :buffet => buffet(pen)
    :jelly => jelly(pen, time)
    :tent => tent(pen)
  }
}

fn barbecue(pen: Pen) {
  pen.tube("M24 -36 L12 -2 M56 -36 L68 -2 M40 -34 V-6", grey, 2.5)
  pen.shape("M4 -62 H76 Q72 -30 40 -30 Q8 -30 4 -62Z", slate)
  pen.oval(40, -62, 36, 6, grey)
  pen.line("M20 -66 v8 M33 -68 v12 M47 -68 v12 M60 -66 v8", width: 1.3)
}

fn marrow(pen: Pen) {
  pen.shape("M-8 -12 Q-14 -48 40 -48 Q98 -48 96 -18 Q92 2 44 0 Q-2 4 -8 -12Z", green)
  pen.line("M4 -28 Q44 -46 86 -30 M2 -15 Q44 -26 88 -16", color: yellow, width: 3.5)
  pen.tube("M96 -22 q12 -2 10 -14", grass, 4)
  pen.shape("M66 -20 l-6 20 l8 -4 l7 5 l-3 -21Z", red)
  pen.oval(69, -22, 8, 8, red)
}

fn washing_line(pen: Pen) {
  pen.tube("M-102 0 V-132 M108 0 V-132", wood, 3)
  pen.line("M-102 -128 Q0 -112 108 -128", width: 1.5)
  pen.shape("M-8 -120 H48 Q44 -84 52 -52 Q20 -44 -4 -52 Q-12 -84 -8 -120Z", white)
  pen.shape("M60 -122 L96 -126 L101 -96 L85 -94 L80 -106 L76 -93 L60 -92Z", pink)
  pen.dotted("M67 -114 l24 -3 M67 -101 h1 M92 -103 h1", red, 4, 11)
}

fn yoga_mat(pen: Pen) {
  pen.shape("M-96 -8 H60 L72 6 H-106Z", purple)
  pen.oval(86, -5, 10, 5, teal)
  pen.line("M86 -8 l3 -22 m1 -5 q-8 -8 0 -14 t0 -14", width: 1.4)
}

fn deck_chair(pen: Pen) {
  pen.tube("M-104 -104 L-30 0 M-96 0 L-8 -36", wood, 4)
  pen.tube("M-100 -98 Q-84 -4 -14 -30", red, 11)
  pen.tube("M52 -36 V0 M40 0 h24 M30 -38 h44", wood, 4)
  pen.shape("M45 -62 h15 l-2 20 h-11Z", yellow)
}

fn bonfire(pen: Pen, time: F64) {
  pen.at(46, -14, scale: 1.5, () => conditions.flames(pen, time))
  pen.tube("M8 -4 L80 -20 M12 -20 L84 -4", brown, 9)
}

fn fishing_rod(pen: Pen) {
  pen.tube("M-28 -56 L56 -140", brown, 2)
  pen.line("M56 -140 Q62 -100 54 -62", width: 1.1)
  pen.oval(54, -60, 4, 5, red)
  pen.shape("M-4 -24 h26 l-4 24 h-18Z", grey)
}

fn drums(pen: Pen) {
  pen.line("M92 0 V-84 M82 0 l10 -12 l10 12 M-2 0 V-44")
  pen.oval(92, -86, 20, 4, yellow)
  pen.box(-18, -56, 34, 15, red)
  pen.oval(46, -32, 32, 32, red)
  pen.oval(46, -32, 25, 25, white)
  pen.shape("M50 -51 L35 -29 h10 l-4 16 l17 -23 h-11Z", yellow)
}

fn wicket(pen: Pen) {
  pen.tube("M-112 0 V-52 M-103 0 V-52 M-94 0 V-52 M-113 -55 h20", white, 2.5)
  pen.tube("M-20 -68 L-8 -44", red, 3.5)
  pen.tube("M-8 -44 L8 -10", wood, 13)
}

fn tea_table(pen: Pen) {
  pen.tube("M-84 -76 L-80 0 M-80 -22 H-36 V0 M44 -40 V0 M28 0 h32", white, 3.5)
  pen.shape("M4 -58 H84 l4 22 q-11 8 -22 0 q-11 8 -22 0 q-11 8 -22 0 q-11 8 -22 0Z", pink)
  pen.oval(56, -60, 19, 3.5, white)
  pen.shape("M12 -73 h16 q0 14 -8 14 t-8 -14Z", white)
}

pub fn hole(pen: Pen) {
  pen.shape("M56 -4 Q66 -38 84 -32 Q102 -30 108 -4Z", brown)
  pen.oval(28, -5, 32, 9, ink)
  pen.dotted("M44 -26 Q60 -66 88 -48", brown, 5, 15)
}

pub fn detector(pen: Pen) {
  pen.tube("M-22 -70 L2 -22", grey, 2.5)
  pen.oval(4, -20, 15, 5, yellow)
  pen.tube("M86 -32 V-72", wood, 2.5)
  pen.box(70, -100, 32, 30, white)
  pen.line("M80 -91 c6 -9 17 1 6 7 v2 m0 6 v.3", color: red, width: 2.8)
}

fn clipboard(pen: Pen) {
  pen.at(-6, -78, turn: 0.25, () => {
    pen.box(-13, -18, 26, 36, white)
    pen.line("M-7 -9 l6 6 m0 -6 l-6 6 M-7 4 l6 6 m0 -6 l-6 6", color: red)
  })

  pen.box(76, -70, 9, 70, yellow)
  pen.line("M76 -58 h4 M76 -44 h4 M76 -30 h4 M76 -16 h4 M58 0 q4 -18 -4 -30")
  pen.oval(53, -34, 8, 8, white)
  pen.dot(53, -34, 3, color: orange)
}

fn trampoline(pen: Pen) {
  pen.tube("M-88 -26 V0 M-30 -20 V2 M30 -20 V2 M84 -26 V0", grey, 3)
  pen.oval(-2, -28, 98, 13, blue)
  pen.oval(-2, -29, 80, 7, slate)
}

fn statue(pen: Pen) {
  pen.box(8, -20, 80, 20, grey)
  pen.at(48, -84, scale: 2.5, () => props.draw(pen, :gnome))
}

fn camera(pen: Pen) {
  pen.tube("M4 -72 L-16 0 M4 -72 L24 0 M4 -72 V-4", wood, 2.5)
  pen.shape("M14 -92 l16 -5 v24 l-16 -5Z", slate)
  pen.box(-14, -100, 30, 28, navy)
}

fn long_table(pen: Pen) {
  pen.box(-14, -48, 124, 46, white)
  pen.line("M-12 -44 q20 22 40 0 q20 22 40 0 q20 22 40 0", color: pink, width: 4)
}

fn champagne(pen: Pen) {
  long_table(pen)
  pen.shape("M78 -48 V-78 l6 -10 v-14 h7 v14 l6 10 V-48Z", green)
  for x in [4, 24, 44] { pen.shape("M{x} -48 v-10 l-6 -16 h12 l-6 16", yellow) }
}

fn arch(pen: Pen) {
  curve = "M-98 0 V-120 C-98 -204 110 -204 110 -120 V0"
  pen.tube(curve, green, 11)
  pen.dotted(curve, white, 11, 26)
  pen.dotted(curve, pink, 10, 26, offset: 13)
}

fn buffet(pen: Pen) {
  long_table(pen)
  pen.at(78, -76, scale: 1.1, () => props.draw(pen, :wedding_cake))
  pen.shape("M-10 -66 h34 q-2 18 -17 18 t-17 -18Z", yellow)
}

fn jelly(pen: Pen, time: F64) {
  long_table(pen)
  sway = 4.0 * (6.0 * time).sin()
  pen.shape("M10 -48 L{24.0 + sway} -104 q9 -12 18 0 q9 -12 18 0 q9 -12 18 0 L92 -48Z", red)
  pen.line("M36 -54 L{42.0 + sway} -98 M66 -54 L{60.0 + sway} -98", color: pink)
}

fn tent(pen: Pen) {
  pen.shape("M-20 0 L42 -108 L112 0Z", orange)
  pen.shape("M20 0 L42 -70 L68 0Z", slate)
  pen.shape("M42 -110 C20 -126 35 -138 42 -127 C49 -138 64 -126 42 -110Z", red)
}
