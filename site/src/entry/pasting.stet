// Refuses a paste that would be saved as something other than what was copied.
import browser
import fields
import extra/data_table
import extra/data_table/cells { Block }
import extra/data_table/clipboard_text
import extra/data_table/grid
import ../refusals

pub const one_at_a_time = "That's several cells, and this takes one number. Nothing was pasted."

// A field would turn what parts the cells into spaces, and a space may mark thousands. This is for
// on.paste, and for on.beforeinput, which hears text that's dropped or comes from a phone's
// keyboard.
pub fn stops_several_cells(event: TextEvent) -> Bool {
  line = event.text.strip_suffix("\n") else event.text
  cell = line.strip_suffix("\r") else line
  if not cell.bytes.any(byte => byte is '\t' | '\n' | '\r') { return false }
  event.prevent_default()
  true
}

// Goes round a grid whose first column names its rows. Given a row's position and the name that
// would land on it, `mismatch` says what's wrong, if anything is.
pub view CheckedPastes<T: fields.Fields + Owned + Copy>(
  table: data_table.table<T>,
  cursor: grid.cursor<T>,
  mismatch: fn(Size, Str) -> Text?,
  children: view(),
) {
  fn check_block(paste: ClipboardEvent) {
    block = cursor.block else return
    if cursor.editing is not none { return }
    text = paste.clipboard_data?.get_data("text/plain") else return
    for at, name in names_in(text, block) {
      // The grid itself refuses a paste that runs past its end.
      if block.top + at >= cursor.lines.size { return }
      problem = mismatch(block.top + at, name else continue) else continue
      paste.prevent_default()
      paste.stop_propagation()
      refusals.show("{problem} Nothing was pasted.")
      return
    }
  }

  // Like a NumberField, the cell goes back to its saved value.
  fn check_open_cell(event: TextEvent) {
    editing = cursor.editing else return
    if not stops_several_cells(event) { return }
    cursor.set_text(table.cell_text(editing.record, editing.column.field))
    refusals.show(one_at_a_time)
  }

  // The grid would take a block before an on.paste heard of it.
  <div
    on.mount={element.on_paste(paste => check_block(paste), capture: true)}
    on.paste={check_open_cell(event)}
    on.beforeinput={check_open_cell(event)}
  >
    children()
  </div>
}

// What would land in the first column, from the top of the selected block down. An empty line
// changes nothing, so it needs no name.
fn names_in(text: Str, block: Block) -> List<Text?> {
  rows = clipboard_text.read(text)

  // A block that's copied from the grid has a blank for every name.
  if block.left > 0 or rows.all(row => row[0].is_blank()) { return [] }

  // A single value fills the block.
  if rows is [[only]] { return List.filled(block.bottom - block.top + 1, only) }
  rows.map(row => match row {
    [""] => none
    else => if row[0].is_blank() { "A blank" } else { row[0].trim() }
  })
}
