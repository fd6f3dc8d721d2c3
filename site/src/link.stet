// A draft as it's spelled in an address, as in "5x3-eee3de-PeeeF-10reeee".
// People have shared these, so a spelling can never change. link.tests would notice if one did.
import ./crowd { Hat, Role }
import ./draft { Draft, Row }
import ./grid { Direction }

table letter(facing: Direction) -> Str {
  :left  => "l"
  :right => "r"
  :up    => "u"
  :down  => "d"
}

pub fn spell(draft: Draft) -> Text {
  claim result == spelling(draft)

  var text = "{draft.width()}x{draft.height()}"
  for row in draft.rows {
    text.add("-")
    for cell in row { text.add(spell_cell(cell)) }
  }

  text
}

fn spell_cell(cell: Role?) -> Text {
  claim result == cell_spelling(cell)

  match cell {
    none => "e"
    some(:player) => "P"
    some(:friend) => "F"
    some(:reveler(hat, facing)) => "{hat}{letter(facing)}"
  }
}

pub fn read_draft(text: Str) -> Draft? {
  // A draft's own spelling gives that very draft, and any other text gives none.
  claim every draft: Draft { (result == draft) == (spelling(draft) == text) }

  [columns, 'x', rows, ..] = text.bytes else return none
  (width, height) = (try columns.to_digit(10), try rows.to_digit(10))
  draft = try Draft.of(try read_rows(text.bytes[3..], width, height))
  if spell(draft) == text { draft } else { none }
}

// These read the start of the text, and leave it to `read_draft` to refuse anything that's left
// over.
fn read_rows(text: [u8], width: Int, height: Int) -> List<Row>? {
  claim every rows: List<Row> {
    if rows.size == height
        and (every row in rows { row.size == width })
        and rows_spelling(rows) == text {
      result == rows
    }
  }

  if height == 0 { return [] }
  prove every rows: List<Row> {
    if rows.size > 0 and rows_spelling(rows) == text {
      text.size > 0
        and text[0] == '-'
        and row_spelling(rows[0]).is_prefix_of(text[1..])
        and rows_spelling(rows[1..]) == text[1..][row_spelling(rows[0]).size..]
    }
  }

  (row, rest) = try read_row(try text.strip_prefix("-"), width)
  [row] + try read_rows(rest, width, height - 1)
}

fn read_row(text: [u8], width: Int) -> (Row, [u8])? {
  claim every row: Row {
    if row.size == width and row_spelling(row).is_prefix_of(text) {
      result is some((found, rest)) and found == row and rest == text[row_spelling(row).size..]
    }
  }

  if width == 0 { return ([], text) }
  prove every row: Row {
    if row.size > 0 {
      row_spelling(row) == cell_spelling(row[0]) + row_spelling(row[1..])
    }
  }

  (cell, after_cell) = try read_cell(text)
  (cells, rest) = try read_row(after_cell, width - 1)
  ([cell] + cells, rest)
}

fn read_cell(text: [u8]) -> (Role?, [u8])? {
  claim every cell: Role? {
    if cell_spelling(cell).is_prefix_of(text) {
      result is some((found, rest)) and found == cell and rest == text[cell_spelling(cell).size..]
    }
  }

  match text {
    ['e', ..] => (none, text[1..])
    ['P', ..] => (Role.player, text[1..])
    ['F', ..] => (Role.friend, text[1..])
    ['1', '0', facing, ..] => (Role.reveler(10, try read_facing(facing)), text[3..])
    [hat, facing, ..] =>
      (Role.reveler(try Hat.of(try hat.to_digit(10)), try read_facing(facing)), text[2..])
    else => none
  }
}

table read_facing(byte: u8) -> Direction? {
  'l'  => :left
  'r'  => :right
  'u'  => :up
  'd'  => :down
  else => none
}

pub spec fn spelling(draft: Draft) -> [u8] {
  signed_decimal(draft.width()) + "x" + signed_decimal(draft.height()) + rows_spelling(draft.rows)
}

spec fn rows_spelling(rows: [Row]) -> [u8] { rows.flat_map(row => "-" + row_spelling(row)) }

spec fn row_spelling(row: [Role?]) -> [u8] { row.flat_map(cell_spelling) }

spec fn cell_spelling(cell: Role?) -> [u8] {
  match cell {
    none => "e"
    some(:player) => "P"
    some(:friend) => "F"
    some(:reveler(hat, facing)) => signed_decimal(hat) + letter(facing)
  }
}
