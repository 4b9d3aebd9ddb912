// The colors that page tests look for. They're written out again, so that a slip in art/ would
// show.
import test_tabs { TestColor }

fn rgb(hex: Int) -> TestColor {
  TestColor { r: hex >> 16, g: (hex >> 8) & 0xff, b: hex & 0xff, a: 255 }
}

// The comic's inks. Bare paper is white.
pub const ink = rgb(0x26212b)
pub const white = rgb(0xfffdf6)
pub const cream = rgb(0xfbeecb)
pub const yellow = rgb(0xffd449)
pub const orange = rgb(0xf28a2e)
pub const red = rgb(0xe0452f)
pub const pink = rgb(0xf6a5b8)
pub const purple = rgb(0x8f5bb5)
pub const blue = rgb(0x4f9ddb)
pub const teal = rgb(0x35a39a)
pub const grass = rgb(0xa6d36f)
pub const green = rgb(0x529c55)
pub const brown = rgb(0x8d5a37)
pub const grey = rgb(0xb9b7bd)
pub const peach = rgb(0xfbd0ac)
pub const tan = rgb(0xc98d5e)
pub const pencil = rgb(0x3f86c0)

// Each of these has just one use.
pub const caption_yellow = rgb(0xffe98f)
pub const floorboards = rgb(0xd7a877)
pub const apricot_wallpaper = rgb(0xfde3c0)
pub const lilac_wallpaper = rgb(0xe4defa)
pub const open_mouth = rgb(0x8a2330)
pub const guests_skin = rgb(0xa56e48)
pub const sausage_skin = rgb(0xb8553a)

// A missed thing's paper and pencil, with the lilac wallpaper showing through.
pub const faded_paper = rgb(0xf3eff8)
pub const faded_pencil = rgb(0x91b6d9)
