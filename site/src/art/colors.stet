// The comic's few inks.

pub const ink = "#26212b"
pub const white = "#fffdf6"
pub const cream = "#fbeecb"
pub const yellow = "#ffd449"
pub const orange = "#f28a2e"
pub const red = "#e0452f"
pub const pink = "#f6a5b8"
pub const purple = "#8f5bb5"
pub const navy = "#35507e"
pub const blue = "#4f9ddb"
pub const sky = "#c4e6f0"
pub const teal = "#35a39a"
pub const grass = "#a6d36f"
pub const green = "#529c55"
pub const wood = "#e8c48d"
pub const brown = "#8d5a37"
pub const grey = "#b9b7bd"
pub const slate = "#5b5866"
pub const peach = "#fbd0ac"
pub const tan = "#c98d5e"
pub const pencil = "#3f86c0"
