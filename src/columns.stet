// How the claims tell the kinds of row apart, and find a cell in one. The code that fills the rows
// uses none of this.
part of cells

// The columns of an arc's table. The wavelength comes between the frequency and the delay.
const number_column = 0
const frequency_column = 1
const delay_column = 3
const lightpath_column = 4
const blocked_by_column = 5

// A row of an arc's table ends at its last cell that isn't empty, so its size gives its kind.
spec fn ends_at(row: Row, column: Int) -> Bool { row.size == column + 1 }

spec fn is_free_row(row: Row) -> Bool { ends_at(row, delay_column) }
spec fn is_lightpath_row(row: Row) -> Bool { ends_at(row, lightpath_column) }
spec fn is_blocked_row(row: Row) -> Bool { ends_at(row, blocked_by_column) }

// Whether the row goes on past the delay, to the name of a lightpath or a blocker.
spec fn has_holder(row: Row) -> Bool { row.size > delay_column + 1 }

spec fn holder_cell(row: Row) -> Text {
  require has_holder(row)

  row[row.size - 1]
}

// The first column of the Placed and Unplaced tables.
const request_column = 0

// A row under Placed has a request, its rate, its width if any request has one, its budget, its
// channel and its delay. So the last two are counted from the end.
spec fn is_placed_row(row: Row) -> Bool { 5 <= row.size <= 6 }

spec fn placed_channel_cell(row: Row) -> Text {
  require is_placed_row(row)

  row[row.size - 2]
}

spec fn placed_delay_cell(row: Row) -> Text {
  require is_placed_row(row)

  row[row.size - 1]
}
