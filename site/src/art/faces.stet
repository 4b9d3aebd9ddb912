// Heads. Each is centered on the origin, is about 54 units across, and looks to the right.
import ../story/cast { Mood, Person }
import ./colors {
  brown, grey, ink, orange, peach, pink, red, slate, tan, teal, white, wood, yellow,
}
import ./pen { Pen, oval_path }

pub fn skin(person: Person) -> Text {
  if person is :clive | :vicar { tan } else { peach }
}

pub fn head(pen: Pen, person: Person, mood: Mood, has_wig: Bool) {
  claim before wig(_) { person == :sneed and has_wig }

  back_hair(pen, person)
  pen.oval(0, 0, 27, 26, if person == :biscuit { wood } else { skin(person) })
  if person != :biscuit { pen.shape("M-23 -2 C-34 -8 -34 12 -23 9", skin(person)) }
  pen.wash(oval_path(-10, 10, 5.5, 3.5), if mood == :cross { "#ee7b66" } else { "#f39a8a99" })
  expression(pen, mood)
  if person == :pip {
    pen.line("M9 3 q6 2 0 5")
  } else {
    pen.shape("M9 -1 C25 0 22 11 9 9", skin(person))
  }

  features(pen, person)
  if person == :sneed and has_wig { pen.at(0, -22, () => wig(pen)) }
}

pub fn wig(pen: Pen) {
  pen.shape("M-24 8 Q-26 -12 -2 -12 Q14 -18 26 -8 Q30 2 20 6 L16 1 L10 6 L4 0 L-4 6 L-12 1Z", brown)
  pen.line("M-12 -6 Q0 -9 14 -7", width: 1.3)
}

pub fn expression(pen: Pen, mood: Mood) {
  eyes(pen, mood)
  mouth(pen, mood)
}

fn eyes(pen: Pen, mood: Mood) {
  match mood {
    :happy => pen.line("M-5 -3 q4 -7 8 0 M13 -4 q4 -7 8 0")
    :asleep => pen.line("M-5 -4 q4 5 8 0 M13 -5 q4 5 8 0")
    :shocked => for x in [-1.0, 16.0] {
      pen.oval(x, -6, 7, 8, white)
      pen.dot(x + 1.0, -7, 1.8)
    }
    :calm | :cross | :worried | :sly => for x in [0.0, 16.0] { pen.dot(x, -4, 2.8) }
  }

  pen.line(eyebrows(mood))
}

table eyebrows(mood: Mood) -> Str {
  :cross                        => "M-7 -14 L5 -8 M22 -14 L12 -8"
  :worried                      => "M-7 -9 L3 -14 M22 -9 L13 -14"
  :sly                          => "M-6 -7 H5 M11 -7 H21 M12 -14 q5 -4 9 0"
  :calm                         => "M-4 -12 q4 -3 7 0 M13 -12 q4 -3 7 0"
  :happy or :asleep or :shocked => ""
}

fn mouth(pen: Pen, mood: Mood) {
  match mood {
    :calm => pen.line("M0 15 q7 4 13 0")
    :happy => pen.shape("M-4 11 Q7 14 17 11 Q14 23 6 22 Q-2 21 -4 11Z", white)
    :cross => pen.shape("M-3 21 Q0 11 8 12 Q15 12 16 19Z", "#8a2330")
    :shocked => pen.oval(6, 18, 6, 7, "#8a2330")
    :worried => pen.line("M-1 17 q3 -4 6 0 t7 -1")
    :sly => pen.line("M-5 11 Q3 20 14 15 M-7 13 l3 -4")
    :asleep => pen.oval(7, 16, 2.5, 2.5, "#8a2330")
  }
}

fn back_hair(pen: Pen, person: Person) {
  match person {
    :pip => for is_left in [true, false] {
      pen.at(0, 0, flip: is_left, () => {
        pen.shape("M22 -16 Q30 -40 48 -30 L41 -25 L50 -19 L41 -16 L45 -8 Q30 -6 22 -16Z", orange)
        pen.oval(25, -17, 4, 5, teal)
      })
    }
    :mum => pen.shape("M-36 24 Q-42 -34 0 -33 Q40 -34 34 24 Q0 30 -36 24Z", brown)
    :gran => pen.oval(-10, -32, 13, 11, white)
    :bea => for (x, y) in [
      (-28.0, 16.0), (26.0, 14.0), (-30.0, -4.0), (27.0, -6.0), (-20.0, -22.0), (17.0, -23.0),
      (-2.0, -28.0),
    ] {
      pen.oval(x, y, 12, 12, yellow)
    }
    :biscuit => pen.shape("M14 -22 Q38 -30 36 4 Q26 4 22 -10Z", brown)
    :dad | :rory | :clive | :sneed | :vicar => {}
  }
}

// The hair, whiskers and spectacles that go in front of the face.
fn features(pen: Pen, person: Person) {
  match person {
    :pip => {
      pen.shape(
        "M-27 -3 Q-30 -29 0 -29 Q27 -29 27 -9 L18 -18 L12 -14 L5 -20 L-3 -14 L-10 -19 Q-16 -8 -27 -3Z",
        orange,
      )
      pen.line("M-13 6 v.1 M-8 8 v.1 M-12 11 v.1", color: brown, width: 1.6)
    }
    :mum => pen.shape(
      "M-31 12 Q-34 -30 0 -30 Q28 -30 29 -6 Q16 -14 10 -22 Q0 -14 -17 -13 Q-20 4 -31 12Z",
      brown,
    )
    :dad => {
      pen.shape("M-26 -4 Q-35 -14 -21 -19 Q-15 -10 -21 -3Z", brown)
      pen.line("M-6 -26 q-3 -7 2 -10 M1 -26 q0 -7 6 -8")
      pen.shape("M-5 14 Q0 5 10 9 Q20 5 24 14 Q16 16 10 12 Q3 16 -5 14Z", brown)
    }
    :gran => {
      pen.shape(
        "M-27 -2 Q-36 -16 -22 -22 Q-16 -33 -2 -29 Q12 -34 19 -23 Q30 -20 26 -11 Q12 -14 6 -20 Q-6 -13 -16 -14 Q-18 -4 -27 -2Z",
        white,
      )
      pen.line(
        "{oval_path(-1, -4, 8, 8)} {oval_path(18, -4, 8, 8)} M-9 -5 H-21",
        color: red,
        width: 1.8,
      )
    }
    :rory => pen.shape(
      "M-28 4 L-35 -12 L-28 -14 L-31 -27 L-19 -26 L-14 -36 Q30 -36 33 2 L23 -4 L19 1 Q4 -6 -4 -17 Q-14 -10 -20 -10Z",
      slate,
    )
    :bea => pen.shape(
      "M-24 -10 Q-26 -30 0 -29 Q24 -30 24 -13 Q14 -12 10 -20 Q2 -12 -6 -19 Q-12 -8 -24 -10Z",
      yellow,
    )
    :clive => pen.shape("M-26 -5 L-25 -32 Q0 -42 23 -33 L23 -17 Q0 -22 -16 -17 L-19 -5Z", ink)
    :sneed => {
      pen.shape("M10 -3 L38 8 L10 10", peach)
      pen.line("M-8 -1 h14 q0 7 -7 7 t-7 -7 M-8 -1 L-22 -4", width: 1.4)
    }
    :vicar => {
      pen.shape("M-26 -3 Q-40 -8 -31 -17 Q-29 -27 -18 -21 Q-14 -10 -26 -3Z", grey)
      pen.shape("M19 -20 Q32 -24 28 -9Z", grey)
    }
    :biscuit => {
      pen.shape("M6 0 Q38 -6 38 7 Q36 17 4 13", white)
      pen.oval(35, 2, 5, 4, ink)
      pen.shape("M-10 -23 Q-36 -30 -36 10 Q-22 20 -16 -6Z", brown)
      pen.shape("M14 15 q0 13 6 12 q6 -1 3 -12Z", pink)
    }
  }
}
