// The colors that the map, the slice and the core have in common.
import shading { srgb }

pub const grass = srgb(0x62894a)
pub const dark_grass = srgb(0x3f6b45)
pub const clay = srgb(0x8d8a82)
pub const mud = srgb(0x76573d)
pub const sedge = srgb(0x688a45)
pub const straw = srgb(0xb5ad6a)
pub const green_moss = srgb(0x8fae45)
pub const golden_moss = srgb(0xa99a52)
pub const red_moss = srgb(0x942f3e)
pub const rusty_moss = srgb(0xb0623c)
pub const parched_moss = srgb(0xbfa677)
pub const heather = srgb(0x8d5f86)
pub const twigs = srgb(0x5e4536)
pub const shallows = srgb(0x3d7886)
pub const deeps = srgb(0x16385c)
pub const sky = srgb(0xa9d3ea)
