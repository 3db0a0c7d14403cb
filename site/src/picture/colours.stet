// The crayons in the tin.
pub const paper = "#f7efdc"
pub const white = "#ffffff"
pub const black = "#2e2630"
pub const grey = "#8d8a90"
pub const silver = "#c9c7c9"
pub const brown = "#7a4a28"
pub const tan = "#d9a55e"
pub const peach = "#f5bf98"
pub const pink = "#ea7f9b"
pub const red = "#cf3428"
pub const maroon = "#96303a"
pub const rust = "#b5541f"
pub const orange = "#f08a1d"
pub const yellow = "#f8cd2e"
pub const lime = "#9bb83a"
pub const green = "#37854a"
pub const teal = "#22928f"
pub const sky = "#7cc3e8"
pub const ice = "#d2f6ff"
pub const blue = "#2258c4"
pub const navy = "#252c66"
pub const purple = "#7c4399"
pub const lilac = "#b391d6"
