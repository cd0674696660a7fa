part of sheet

// The most cells that can be left to read. Each but the last has a comma or a line break after it.
spec fn unread(reader: csv.Reader) -> Int {
  if reader.remaining().size == 0 { 0 } else { reader.remaining().size + 1 }
}

proof fn each_cell_has_a_byte(row: [Text], count: Int) {
  require 0 <= count <= row.size
  claim csv.row_bytes(row, count) >= count
}

// It splits at commas, and skips blank lines.
spec fn is_plain(reader: csv.Reader) -> Bool {
  reader.separator_byte() == ',' and not reader.is_exact()
}
