// A bog that the visitor might have had, which isn't on the map.
import shading { Vec2 }
import ./rules/bog { Bog }
import ./rules/weather { Rainfall }

// It starts as a copy of the visitor's bog, just before the tool that it does without first changes
// that.
pub type Comparison { pub readonly bog: Bog }

pub fn Comparison.new(take bog: Bog) -> Comparison { Comparison { bog } }

pub fn Comparison.pass_year(edit self, rainfall: Rainfall) { @bog.pass_year(rainfall) }

pub fn Comparison.dig(edit self, place: Vec2, radius: F32) { @bog.dig(place, radius) }

pub fn Comparison.cut_ditch(edit self, from: Vec2, to: Vec2) { @bog.cut_ditch(from, to) }
