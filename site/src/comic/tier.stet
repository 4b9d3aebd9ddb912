// One row of a strip.
import ./panel { Panel }

// An aside is a line of print between two rows.
pub type Tier = panels(List<Panel>) | aside(Text)

// What goes before each aside.
pub const meanwhile = "Meanwhile: "
