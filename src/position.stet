// Places on board, and the floor space that they take.

pub type Bay = Int where 1 <= it <= 999
pub type Row = Int where 0 <= it <= 99
pub type Tier = Int where 1 <= it <= 99

// A deck is given by its lowest tier. The covers lie just beneath that, and then comes the hold.
pub const usual_deck: Tier = 80

// A short (20-foot) box has an odd bay. A long (40-foot) box has an even one, and fills the odd
// bays on both sides of that number.
pub data Position { bay: Bay, row: Row, tier: Tier }

pub Position is Shown {
  fn text(self) -> Text { "{@bay.zero_pad(2)}{@row.zero_pad(2)}{@tier.zero_pad(2)}" }
}

pub fn Position.is_long(self) -> Bool { @bay % 2 == 0 }

pub fn Position.is_on_deck(self, deck: Tier) -> Bool { @tier >= deck }

// The floor space of one short box, at any height. Its bay is odd.
pub data Column { bay: Int, row: Int }

// The first and last of the odd bays that a bay number stands for.
pub fn fore_end(bay: Bay) -> Bay {
  if bay % 2 == 0 { bay - 1 } else { bay }
}

pub fn aft_end(bay: Bay) -> Bay {
  if bay % 2 == 0 { bay + 1 } else { bay }
}

pub spec fn Position.fills(self, column: Column) -> Bool {
  column.row == @row and column.bay % 2 == 1 and @bay - 1 <= column.bay <= @bay + 1
}

pub fn Position.columns(self) -> List<Column> {
  claim every column: Column { result.has(column) == @fills(column) }
  claim result.all_distinct(column => column)

  fore = Column { bay: fore_end(@bay), row: @row }
  aft = Column { bay: aft_end(@bay), row: @row }
  if @is_long() { [fore, aft] } else { [fore] }
}
