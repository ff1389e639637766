fn look_up(spellings: Spellings, cell: [u8], after: u8 = '?') -> Spelling? {
  spellings.find(concat([cell, [after; slack]]), cell.size)
}

test "numbers agree with a Map's" (cells: List<List<u8>>, after: u8) {
  var spellings = Spellings(), plain = Map<List<u8>, Spelling>()
  for cell in cells + cells {
    expect look_up(spellings, cell, after) == plain.get(cell)
    if not plain.has(cell) { plain[cell] = spellings.add(cell) }
  }

  for cell, spelling in plain { expect spellings.cell(spelling) == cell }
}

test "cells that differ in any one byte, or only in size, are told apart" {
  var spellings = Spellings(), cells = List<List<u8>>()
  for size in [0, 1, 7, 8, 9, 63, 64, 65, 128, 130] {
    cells.push(List.filled(size, u8(0)))
    for odd in 0..size { cells.push(List.filled_by(size, at => u8(Int(at == odd)))) }
  }

  for cell in cells {
    expect look_up(spellings, cell) is none
    _ = spellings.add(cell)
  }

  for number, cell in cells { expect look_up(spellings, cell) == Spelling(number) }
}

test "cells that all collide are left out, but never mistaken for each other" {
  // Half of the first word cancels its salt, so the other half doesn't change the hash.
  cells = List.filled_by(2 * max_probes, n => concat([u32.wrap(salts[0]).le_bytes(), [u8(n)]]))
  var spellings = Spellings()
  for cell in cells { _ = spellings.add(cell) }
  for number, cell in cells {
    expect look_up(spellings, cell) == if number < max_probes { Spelling(number) } else { none }
    expect spellings.cell(Spelling(number)) == cell
  }
}

test "a cell's quotes aren't confused with its text" (cell: Text) {
  var spellings = Spellings()
  for text in [cell, "\"{cell}\"", "a\"\"b", "a\"b"] {
    spelling = spellings.number_text(text, _ => true) else panic("it's accepted")
    expect spellings.text(spelling) == text
  }
}
