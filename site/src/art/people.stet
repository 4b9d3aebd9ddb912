// Whole figures. Each stands on the origin and faces right. A grown-up is about 145 units tall.
import ../story/cast { Mood, Person }
import ./colors {
  blue, brown, green, grey, ink, navy, pink, purple, red, slate, teal, white, wood, yellow,
}
import ./faces
import ./pen { Pen }

// `is_working` keeps the hands in front, on a rod or a bat, whatever the mood.
pub data Figure {
  person: Person,
  mood: Mood = :calm,
  is_working: Bool = false,
  is_seated: Bool = false,
  is_dressed_up: Bool = false,
  has_wig: Bool = true,
}

const pip_scale = 0.62

pub fn draw(pen: Pen, figure: Figure) {
  if figure.person == :biscuit { return dog(pen, figure.mood) }
  scale = if figure.person == :pip { pip_scale } else { 1.0 }
  (far_arm, near_arm) = arms(figure)
  pen.at(0, if figure.is_seated { 18.0 } else { 0.0 }, () => {
    pen.at(0, 0, scale: scale, () => {
      arm(pen, figure, 14, far_arm)
      legs(pen, figure)
      torso(pen, figure)
      arm(pen, figure, -14, near_arm)
    })

    pen.at(1, -92.0 * scale - 22.0, turn: head_tilt(figure.mood), () => {
      faces.head(pen, figure.person, figure.mood, figure.has_wig)
    })
  })
}

table head_tilt(mood: Mood) -> F64 {
  :happy or :shocked        => -0.14
  :cross or :asleep         => 0.12
  :calm or :worried or :sly => 0.0
}

// An arm bends toward its elbow on the way to its hand.
data Arm { elbow: (F64, F64), hand: (F64, F64) }

fn Arm.new(elbow_x: F64, elbow_y: F64, x: F64, y: F64) -> Arm {
  Arm { elbow: (elbow_x, elbow_y), hand: (x, y) }
}

fn arms(figure: Figure) -> (Arm, Arm) {
  if figure.is_working { return (Arm(28, -62, 42, -70), Arm(0, -48, 32, -62)) }
  match figure.mood {
    :happy => (Arm(44, -88, 52, -118), Arm(-44, -88, -52, -118))
    :shocked => (Arm(50, -76, 56, -104), Arm(-50, -76, -56, -104))
    :cross => (Arm(50, -72, 46, -104), Arm(-52, -64, -21, -52))
    :worried => (Arm(36, -56, 12, -68), Arm(-24, -50, 4, -68))
    :calm | :sly | :asleep => (Arm(30, -70, 29, -46), Arm(-32, -70, -27, -46))
  }
}

fn arm(pen: Pen, figure: Figure, shoulder_x: F64, pose: Arm) {
  (x, y) = pose.hand
  pen.tube(
    "M{shoulder_x} -82 Q{pose.elbow.0} {pose.elbow.1} {x} {y}",
    top_color(figure.person, figure.is_dressed_up),
    8,
  )
  pen.oval(x, y, 6.5, 6.5, faces.skin(figure.person))
}

table top_color(person: Person, is_dressed_up: Bool) -> Str {
  :bea                    | true => white
  :clive or :dad or :rory | true => navy
  :pip or :biscuit        | _    => yellow
  :mum                    | _    => teal
  :dad                    | _    => red
  :gran                   | _    => purple
  :rory                   | _    => green
  :bea                    | _    => pink
  :clive                  | _    => blue
  :sneed                  | _    => grey
  :vicar                  | _    => slate
}

fn wears_skirt(person: Person) -> Bool { person is :mum | :gran | :bea | :vicar }

fn legs(pen: Pen, figure: Figure) {
  color = if figure.person == :pip {
    blue
  } else if wears_skirt(figure.person) {
    faces.skin(figure.person)
  } else {
    slate
  }

  for x in [9.0, -9.0] {
    if figure.is_seated {
      pen.tube("M{x} -42 h24 l4 18", color, 9)
      pen.oval(x + 33.0, -21, 10, 4.5, brown)
    } else {
      pen.tube("M{x} -44 V-7", color, 10)
      pen.oval(x + 4.0, -4, 11, 5, if figure.person == :pip { red } else { brown })
    }
  }
}

fn torso(pen: Pen, figure: Figure) {
  color = top_color(figure.person, figure.is_dressed_up)
  if not figure.is_seated
      and (figure.person == :vicar or (figure.person == :bea and figure.is_dressed_up)) {
    pen.shape("M-13 -92 H13 Q20 -60 32 -5 Q0 2 -34 -5 Q-20 -60 -13 -92Z", color)
  } else if wears_skirt(figure.person) {
    pen.shape("M-13 -92 H13 Q20 -66 28 -32 Q0 -25 -28 -32 Q-20 -66 -13 -92Z", color)
  } else {
    pen.shape("M-13 -92 H13 Q28 -70 21 -40 Q0 -35 -20 -40 Q-24 -70 -13 -92Z", color)
  }

  trimmings(pen, figure)
}

fn trimmings(pen: Pen, figure: Figure) {
  match figure.person {
    :pip => pen.shape("M-20 -38 L-20 -58 H-10 V-88 h4 v12 h14 v-12 h4 V-58 H23 L21 -38Z", blue)
    :clive | :dad | :rory if figure.is_dressed_up => {
      pen.shape("M-6 -91 H12 L4 -58Z", white)
      pen.shape("M-4 -88 L12 -79 V-88 L-4 -79Z", red)
    }
    :dad => pen.line("M-19 -62 l7 -7 l7 7 l7 -7 l7 7 l7 -7 l6 7", color: white)
    :sneed => pen.shape("M4 -90 L9 -62 L4 -55 L-1 -62Z", red)
    :vicar => pen.box(-7, -90, 18, 7, white)
    :gran => pen.dotted("M-10 -88 Q3 -66 14 -88", white, 4.5, 5.5)
    :rory => pen.line("M-8 -56 h20 l3 10 h-26Z M0 -88 v13 M8 -88 v11", width: 1.5)
    :mum | :bea => pen.line("M-20 -60 Q0 -55 20 -60")
    :clive => pen.dotted("M5 -80 V-44", ink, 3, 10)
    :biscuit => {}
  }
}

fn dog(pen: Pen, mood: Mood) {
  pen.tube("M-34 -36 Q-50 -42 -48 -60", wood, 6)
  pen.tube("M-28 -24 V-4 h4 M-16 -24 V-4 h4 M6 -24 V-4 h4 M17 -24 V-4 h4", wood, 6)
  pen.oval(-7, -32, 32, 17, wood)
  pen.shape("M-26 -45 Q-18 -26 -4 -49Z", brown)
  pen.at(20, -56, scale: 0.85, turn: head_tilt(mood), () => faces.head(pen, :biscuit, mood, false))
}
