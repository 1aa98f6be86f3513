// How the scanner is set up. The service knows where keys are, and never what's written on them.
import json { Json }

pub const max_side = 16

pub type Side = Int where 1 <= it <= max_side
pub type Place = Int where 0 <= it < max_side  // Rows and columns count from 0.
pub type LayoutName = Text where 1 <= it.char_count() <= 40

pub const slowest_step_ms = 10_000

// How long the highlight stays in one place. A smaller number is faster.
pub type StepMs = Int where 100 <= it <= slowest_step_ms

pub data Layout { name: LayoutName, rows: Side, columns: Side }
pub Layout is Json, Ordered

pub data Setting { layout: Layout, step_ms: StepMs }
pub Setting is Json, Ordered

pub data Key { row: Place, column: Place }
pub Key is Json

// What the highlight is on. A spot with no column is a whole row.
pub data Spot { row: Place, column: Place? = none }

pub fn Spot.key(self) -> Key? { Key { row: @row, column: try @column } }

pub fn Layout.has(self, spot: Spot) -> Bool {
  spot.row < @rows and not (spot.column is some(column) and column >= @columns)
}

pub fn Spot.covers(self, key: Key) -> Bool {
  @row == key.row and (@column is none or @column == key.column)
}

// How long the highlight takes to go once round the rows or round a row, whichever is longer.
pub fn Setting.round_ms(self) -> Int { max(@layout.rows, @layout.columns) * @step_ms }
