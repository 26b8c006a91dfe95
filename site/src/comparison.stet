// A bog that the visitor might have had, which isn't on the map.
import shading { Vec2 }
import ./rules/bog { Bog }
import ./rules/carbon { History, Ledger, Reading }
import ./rules/peat { years_per_step }
import ./rules/weather { Rainfall }

pub table Version | label: Str {
  yours           | "Yours"
  never_ditched   | "Never ditched"
  never_dammed    | "Never dammed"
}

// What the panel knows of one bog's carbon. Its line runs from when the bog appeared until now.
pub data Account { key version: Version, ledger: Ledger, line: List<Reading> }

pub fn account_of(version: Version, bog: Bog, history: History, first: Reading) -> Account {
  ledger = Ledger.of(bog.columns)
  Account {
    version,
    ledger,
    line: history.line(first, Reading { year: bog.year, stored: ledger.stored }),
  }
}

// It starts as a copy of the visitor's bog and its history, just before the tool that it does
// without first changes that. `first` is what it stored then.
pub type Comparison { pub readonly bog: Bog, history: History, first: Reading }

pub fn Comparison.new(take bog: Bog, take history: History) -> Comparison {
  first = Reading { year: bog.year, stored: Ledger.of(bog.columns).stored }
  Comparison { bog, history, first }
}

pub fn Comparison.account(self, version: Version) -> Account {
  account_of(version, @bog, @history, @first)
}

pub fn Comparison.pass_year(edit self, rainfall: Rainfall) {
  // When its line is due a reading, that's the carbon in its own layers.
  claim @history.has_noted(
    old @history,
    @bog.year,
    @bog.columns.sum(column => peat.carbon_in(column.layers)),
  )

  @bog.pass_year(rainfall)
  if @bog.year % years_per_step == 0 { @history.note(@bog.year, Ledger.of(@bog.columns).stored) }
}

pub fn Comparison.dig(edit self, place: Vec2, radius: F32) { @bog.dig(place, radius) }

pub fn Comparison.cut_ditch(edit self, from: Vec2, to: Vec2) { @bog.cut_ditch(from, to) }
