// A bog that the visitor might have had, which isn't on the map.
import shading { Vec2 }
import ./rules/bog { Bog }
import ./rules/carbon { Ledger }
import ./rules/weather { Rainfall }

pub table Version | label: Str {
  yours           | "Yours"
  never_ditched   | "Never ditched"
  never_dammed    | "Never dammed"
}

// What the panel knows of one bog's carbon.
pub data Account { key version: Version, ledger: Ledger }

// It starts as a copy of the visitor's bog, just before the tool that it does without first changes
// that.
pub type Comparison { pub readonly bog: Bog }

pub fn Comparison.new(take bog: Bog) -> Comparison { Comparison { bog } }

pub fn Comparison.account(self, version: Version) -> Account {
  Account { version, ledger: Ledger.of(@bog.columns) }
}

pub fn Comparison.pass_year(edit self, rainfall: Rainfall) { @bog.pass_year(rainfall) }

pub fn Comparison.dig(edit self, place: Vec2, radius: F32) { @bog.dig(place, radius) }

pub fn Comparison.cut_ditch(edit self, from: Vec2, to: Vec2) { @bog.cut_ditch(from, to) }
