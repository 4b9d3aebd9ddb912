// The comic's own capitals, so that its lettering is the same on every device and can be measured
// without a browser. Each is a few pen strokes, ten units tall.

pub data Glyph { width: F64, strokes: Str }

fn Glyph.new(width: F64, strokes: Str) -> Glyph { Glyph { width, strokes } }

pub table glyph(letter: Char) -> Glyph? {
  'A'  => Glyph(7.0, "M0 10 L3.6 0 L7 10 M1 7 L6.2 6.3")
  'B'  => Glyph(6.0, "M.3 10 V.3 C7 -1 6.5 4.5 1.8 4.8 C8 4 7.2 10.5 .3 10")
  'C'  => Glyph(6.2, "M6 1 C-1.5 -3 -2.4 13.4 6.2 9")
  'D'  => Glyph(6.4, "M.4 .2 V10 C8 9.6 9 0 0 .1")
  'E'  => Glyph(5.6, "M5.5 0 L.3 .4 L.1 10 L5.6 9.6 M.3 5.1 L4.6 4.7")
  'F'  => Glyph(5.3, "M5.4 0 L.3 .4 V10 M.3 5.3 L4.4 4.9")
  'G'  => Glyph(7.0, "M6.2 .9 C0 -2.4 -2.4 10 3.2 10 Q6.6 10 6.8 5.5 L3.6 5.9")
  'H'  => Glyph(6.2, "M.3 0 L.1 10 M6.1 0 L5.9 10 M.2 5.4 L6 4.8")
  'I'  => Glyph(1.0, "M.6 0 L.4 10")
  'J'  => Glyph(5.0, "M4.7 0 V6.5 C4.7 11 .4 10.8 0 7.6")
  'K'  => Glyph(6.0, "M.3 0 V10 M5.6 0 L.5 5.3 L6 10")
  'L'  => Glyph(5.0, "M.4 0 L.1 10 L5.2 9.6")
  'M'  => Glyph(8.6, "M0 10 L1 0 L4.3 7 L7.7 0 L8.6 10")
  'N'  => Glyph(6.5, "M.1 10 L.4 0 L6.1 10 L6.4 0")
  'O'  => Glyph(7.2, "M3.9 0 C-1 0 -1.4 10 3.4 10 C8.2 10 8.6 0 3.9 0")
  'P'  => Glyph(5.8, "M.3 10 V.4 C7.6 -1.4 7.8 6.2 .5 6.1")
  'Q'  => Glyph(7.4, "M3.9 0 C-1 0 -1.4 10 3.4 10 C8.2 10 8.6 0 3.9 0 M4.2 7 L7.4 10.8")
  'R'  => Glyph(6.1, "M.3 10 V.4 C7.4 -1.4 7.4 5.4 1 5.6 L6.1 10")
  'S'  => Glyph(5.8, "M5.3 .8 C.4 -1.6 -1.6 3.4 2.8 4.8 C8 6.4 5.4 11.8 0 9.2")
  'T'  => Glyph(6.4, "M0 .4 L6.6 0 M3.3 .3 L3.1 10")
  'U'  => Glyph(6.4, "M.3 0 C-1 13.2 7 13.4 6.3 0")
  'V'  => Glyph(6.6, "M0 0 L3.2 10 L6.6 0")
  'W'  => Glyph(9.6, "M0 0 L2.2 10 L4.8 3 L7.2 10 L9.6 0")
  'X'  => Glyph(6.2, "M.2 0 L6.2 10 M6 0 L0 10")
  'Y'  => Glyph(6.2, "M0 0 L3.1 5.3 L6.2 0 M3.1 5.3 L2.9 10")
  'Z'  => Glyph(6.0, "M.2 .3 L5.9 0 L0 10 L6 9.7")
  '0'  => Glyph(6.0, "M3 0 C-1 0 -1 10 3 10 C7 10 7 0 3 0")
  '1'  => Glyph(3.0, "M0 2 L2.6 0 V10")
  '2'  => Glyph(5.8, "M.3 2 C2 -2 10 1 0 10 L5.8 9.7")
  '3'  => Glyph(5.6, "M.4 1 C6 -2 6.6 4.2 2.2 4.7 C8 5 5.6 12 0 9.2")
  '4'  => Glyph(6.4, "M4.8 10 V0 L0 7 L6.4 6.8")
  '5'  => Glyph(5.6, "M5.2 0 H1 L.5 4.4 C8 2.6 6.6 12.4 0 9.3")
  '6'  => Glyph(5.8, "M4.6 0 C-1 2 -1.2 10 3 10 C7 10 7 2.8 .5 5.6")
  '7'  => Glyph(5.6, "M0 .3 L5.6 0 L2 10")
  '8'  => Glyph(5.8, "M3 4.6 C-2 3 1 0 3 0 C5 0 7.6 3 3 4.6 C-2.4 6.6 .6 10 3 10 C5.4 10 8 6.4 3 4.6")
  '9'  => Glyph(5.8, "M1.2 10 C7 8 7 0 2.8 0 C-1.2 0 -1.2 7.2 5.3 4.4")
  '.'  => Glyph(1.0, "M.4 9.6 l.2 .3")
  ','  => Glyph(1.2, "M1 9.2 L0 11.6")
  ':'  => Glyph(1.0, "M.4 3.6 l.2 .3 M.4 9.6 l.2 .3")
  '!'  => Glyph(1.6, "M1.2 -.3 L.8 6.4 M.6 9.6 l.2 .3")
  '?'  => Glyph(5.2, "M0 1.4 C4 -2.4 8 2.6 2.5 5 V6.5 M2.3 9.6 l.2 .3")
  '\'' => Glyph(1.0, "M.9 -.4 L.2 2.4")
  '-'  => Glyph(3.6, "M0 5.7 L3.6 5.3")
  '+'  => Glyph(6.0, "M0 5.2 H6 M3 2.2 V8.2")
  '('  => Glyph(2.6, "M2.6 -1 Q-2 5 2.6 11")
  ')'  => Glyph(2.6, "M0 -1 Q4.6 5 0 11")
  ' '  => Glyph(2.8, "")
  else => none
}
