// Reads a sheet from a file or from standard input.

import io
import ./rows { window_size }
import ./sheet { BadLine, Sheet, Stretch }

// Text is read in pieces that fit in a core's own cache.
const piece_size = 1 << 17

const byte_order_mark = "\u{feff}"

// Passes the rows to `add_stretch` or `add_row`, as `Sheet.add_text` does, and returns the state
// that they leave.
pub fn read<S>(
  path: Path?,
  wanted: [Text],
  take start: S,
  add_stretch: fn(edit S, Stretch) -> Bool,
  add_row: fn(edit S, Sheet) fails BadLine,
) -> S {
  var reader = io.reader_or_stdin(path), sheet = Sheet(wanted), state = start
  skip_byte_order_mark(edit reader)
  each_piece(
    (edit room) => {
      size = min(reader.fill(1), room.size)
      room[..size].copy_from(reader.buffered()[..size])
      reader.skip(size)
      size
    },
    (text, size) => sheet.add_text(text, size, edit state, add_stretch, add_row),
  )

  sheet.finish()
  state
}

fn skip_byte_order_mark(edit reader: io.Reader) {
  _ = reader.fill(byte_order_mark.size)
  if reader.buffered().starts_with(byte_order_mark) { reader.skip(byte_order_mark.size) }
}

// Calls `fill` until it adds no bytes, and passes them on in whole lines, as `Sheet.add_text`
// needs.
inline fn each_piece<E>(fill: fn(edit [u8]) -> Size fails E, add: fn([u8], Size) fails E) {
  var buffer = List<u8>(), held: Size = 0
  loop {
    buffer.grow_to(held + piece_size + window_size, 0)
    added = fill(edit buffer[held..held + piece_size])
    if added == 0 { return add(buffer, held) }
    if buffer[held..held + added].find_last('\n') is some(last) {
      end = held + last + 1
      add(buffer, end)
      held = added - last - 1
      buffer.copy_items(end, 0, held)
    } else {
      held += added
    }
  }
}
