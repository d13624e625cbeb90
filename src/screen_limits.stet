// The limits that hold across the screen. The width of a single column or box is beside its
// drawing.

// The smallest screen on which a refusal, or a change's effect, has to be readable.
const roomy_columns = 80
const roomy_rows = 24

// The rows that a message may fill before its names give way.
pub const message_rows = 3

// A name that gives way to the text around it still gets this many columns.
pub const shortest_name = 12

// Whether the screen can spare more than one row for a change's message.
pub fn is_roomy(columns: Size, rows: Size) -> Bool {
  columns >= roomy_columns and rows >= roomy_rows
}
