// What can be thrown, the state that it can be in, and where it can be aimed.
import json { Json }

pub table Thing | noun: Str {
  ball          | "ball"
  report_card   | "report card"
  phone         | "phone"
  gnome         | "gnome"
  frog          | "frog"
  teapot        | "teapot"
  pie           | "pie"
  sock          | "lucky sock"
  diary         | "diary"
  clock         | "alarm clock"
  paint         | "paint tin"
  hat           | "hat"
  wig           | "wig"
  sausage       | "sausage"
  birthday_cake | "birthday cake"
  goose         | "goose"
  accordion     | "accordion"
  rocket        | "rocket"
  speech        | "speech"
  veil          | "veil"
  ring_box      | "ring box"
  wedding_cake  | "wedding cake"
  dress         | "frilly dress"
  bouquet       | "bouquet"
}

pub Thing is Json

// `noise` is the sound of landing in this condition.
pub table Condition | noise: Str {
  spinning          | "Bonk!"
  lit               | "Fwoom!"
  dripping          | "Splosh!"
  warm              | "Splut!"
  blaring           | "Blaaarp!"
  wriggling         | "Flump!"
  secret            | "Thwap!"
  fluttering        | "Floof!"
}

// The garden's four spots, from left to right.
pub type Spot = pond | roses | lawn | patio

pub Spot is Json
