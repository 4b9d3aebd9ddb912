// Reads the PNG files that a canvas makes, so that a test can look at a saved picture. It's the
// plainest reading of RFC 1951 and the PNG standard, and panics at anything else.
import test_tabs { TestColor }
import cursor/low_bits { Reader }

pub type Picture { pub readonly width: Int, pub readonly height: Int, samples: List<u8> }

pub fn Picture.at(self, x: Int, y: Int) -> TestColor {
  at = 4 * (y * @width + x)
  TestColor { r: @samples[at], g: @samples[at + 1], b: @samples[at + 2], a: @samples[at + 3] }
}

pub fn decode(file: [u8]) -> Picture {
  expect file[..8] == [0x89, 'P', 'N', 'G', '\r', '\n', 0x1a, '\n']

  // It has 8 bits for each of red, green, blue and alpha, and isn't interlaced.
  expect file[12..16] == "IHDR".bytes and file[24..29] == [8, 6, 0, 0, 0]
  (width, height) = (number_at(file, 16), number_at(file, 20))
  var packed = List<u8>(), at = 8
  while at < file.size {
    size = number_at(file, at)
    if file[at + 4..at + 8] == "IDAT".bytes { packed.extend(file[at + 8..at + 8 + size]) }
    at += size + 12
  }

  Picture { width, height, samples: unfiltered(inflated(packed[2..]), 4 * width, height) }
}

fn number_at(file: [u8], at: Int) -> Int { Int(file.be32(at) else panic("the file is cut short")) }

// Each row starts with a byte that says how its samples were guessed from their neighbours.
fn unfiltered(rows: [u8], stride: Int, height: Int) -> List<u8> {
  expect rows.size == (stride + 1) * height
  var samples = List<u8>()
  for y in 0..height {
    start = y * (stride + 1)
    for x in 0..stride {
      left = if x >= 4 { Int(samples[samples.size - 4]) } else { 0 }
      above = if y > 0 { Int(samples[samples.size - stride]) } else { 0 }
      corner = if x >= 4 and y > 0 { Int(samples[samples.size - stride - 4]) } else { 0 }
      samples.push(u8.wrap(Int(rows[start + 1 + x]) + guess(rows[start], left, above, corner)))
    }
  }

  samples
}

fn guess(filter: u8, left: Int, above: Int, corner: Int) -> Int {
  match filter {
    0 => 0
    1 => left
    2 => above
    3 => (left + above) / 2
    4 => [left, above, corner].min_by(it => (left + above - corner - it).abs()) else 0
    else => panic("there's no such filter")
  }
}

// A Huffman code: how many symbols have each length, and the symbols from shortest to longest.
data Code { counts: List<Int>, symbols: List<Int> }

fn Code.new(lengths: [Int]) -> Code {
  used = List.filled_by(lengths.size, i => i).filter(symbol => lengths[symbol] > 0)
  Code {
    counts: List.filled_by(16, length => lengths.count(it => it == length)),
    symbols: used.sorted_by(symbol => lengths[symbol]),
  }
}

fn Code.next(self, edit bits: Reader) -> Int {
  var rank = 0, skipped = 0
  for count in @counts[1..] {
    rank = 2 * rank + bits.unsigned(1)
    if rank < count { return @symbols[skipped + rank] }
    rank -= count
    skipped += count
  }

  panic("those bits aren't in the code")
}

fn inflated(packed: [u8]) -> List<u8> {
  var bits = low_bits.reader(packed), out = List<u8>(), is_last = false
  while not is_last {
    is_last = bits.unsigned(1) == 1
    match bits.unsigned(2) {
      0 => {
        _ = bits.align()
        size = bits.unsigned(16)
        bits.skip(16)
        for _ in 0..size { out.push(u8(bits.unsigned(8))) }
      }
      1 => expand(edit bits, fixed_codes(), edit out)
      2 => {
        codes = listed_codes(edit bits)
        expand(edit bits, codes, edit out)
      }
      else => panic("there's no such kind of block")
    }
  }

  out
}

fn fixed_codes() -> (Code, Code) {
  lengths =
    [(144, 8), (112, 9), (24, 7), (8, 8)].flat_map(((count, bits)) => List.filled(count, bits))
  (Code(lengths), Code(List.filled(30, 5)))
}

fn listed_codes(edit bits: Reader) -> (Code, Code) {
  (symbols, distances, listed) =
    (bits.unsigned(5) + 257, bits.unsigned(5) + 1, bits.unsigned(4) + 4)
  var short = List.filled(19, 0), lengths = List<Int>()
  for at in [16, 17, 18, 0, 8, 7, 9, 6, 10, 5, 11, 4, 12, 3, 13, 2, 14, 1, 15][..listed] {
    short[at] = bits.unsigned(3)
  }

  code = Code(short)
  while lengths.size < symbols + distances {
    lengths.append(match code.next(edit bits) {
      16 => List.filled(3 + bits.unsigned(2), lengths[lengths.size - 1])
      17 => List.filled(3 + bits.unsigned(3), 0)
      18 => List.filled(11 + bits.unsigned(7), 0)
      length => [length]
    })
  }

  (Code(lengths[..symbols]), Code(lengths[symbols..]))
}

fn expand(edit bits: Reader, codes: (Code, Code), edit out: List<u8>) {
  loop {
    symbol = codes.0.next(edit bits)
    if symbol == 256 { return }
    if symbol < 256 {
      out.push(u8(symbol))
      continue
    }

    length = if symbol == 285 { 258 } else { 3 + widened(edit bits, symbol - 257, 4) }
    far = codes.1.next(edit bits)
    distance = 1 + widened(edit bits, far, 2)
    for _ in 0..length { out.push(out[out.size - distance]) }
  }
}

// Symbols come in groups, and each group after the second takes one more extra bit.
fn widened(edit bits: Reader, symbol: Int, group: Int) -> Int {
  if symbol < 2 * group { return symbol }
  extra = symbol / group - 1
  ((group + symbol % group) << extra) + bits.unsigned(extra)
}
