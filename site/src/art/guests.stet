// The wedding guests, who fill whatever room the family has left.
import ../story/cast { Mood }
import ./colors {
  blue, brown, grey, ink, navy, orange, peach, pink, purple, red, tan, teal, white, yellow,
}
import ./faces
import ./pen { Pen, box_path }
import ./scenery

pub fn crowd(pen: Pen, mood: Mood, time: F64) {
  for row in 0..2 {
    // The front row starts beyond the pond.
    for seat in 4 * row..19 {
      number = row * 19 + seat
      hop = if mood == :calm { 0.0 } else { 3.0 * (7.0 * time + F64(number)).sin() }
      x = 8.0 + 39.0 * F64(seat) + 19.0 * F64(row)
      y = 200.0 + 24.0 * F64(row) + F64(number * 7 % 9) + hop
      pen.at(x, y, scale: 0.48, flip: seat > 11, () => guest(pen, number, mood))
    }
  }

  // A haze sets the crowd back, so that the family stands out from it.
  pen.faded(
    if pen.is_pencil { 0.65 } else { 0.36 },
    () => pen.wash(box_path(0, 0, scenery.width, scenery.height), white),
  )
}

// The lists have different lengths, so that no two neighbours match.
pub fn guest(pen: Pen, number: Int, mood: Mood) {
  clothes = [navy, pink, teal, yellow, purple, blue, orange][number % 7]
  hair = [brown, grey, ink][number % 3]
  pen.shape("M-14 -92 H14 Q30 -60 24 0 H-24 Q-30 -60 -14 -92Z", clothes)
  pen.oval(10, -72, 4, 4, white)
  pen.at(0, -114, () => {
    pen.oval(0, 0, 27, 26, [peach, tan, peach, "#a56e48", peach][number % 5])
    faces.expression(pen, mood)
    pen.shape("M-28 4 Q-32 -30 0 -29 Q24 -30 25 -14 Q0 -24 -16 -12Z", hair)
    match number % 4 {
      0 => pen.shape("M-30 -20 h12 V-54 H18 V-20 H30 v4 H-30Z", grey)
      1 => {
        pen.shape("M-44 -16 Q-24 -26 -20 -26 Q0 -56 20 -28 L44 -26 Q10 -10 -44 -16Z", clothes)
        pen.oval(12, -30, 7, 7, red)
      }
      else => {}
    }
  })
}
