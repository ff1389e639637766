// Reads a sheet from a file or from standard input.
//
// A large file is cut at line endings into parts, which the cores read side by side. A cut may fall
// inside a quoted cell, but then the part before it ends with a quote open. After that or any other
// trouble, the file is read again in order, which finds its first bad line if it has one.

import cores
import io
import ./rows { window_size }
import ./sheet { BadLine, Sheet, Stretch }

// Text is read in pieces that fit in a core's own cache.
const piece_size = 1 << 17

// A smaller part doesn't repay the start of a thread, and the paths that it has to learn again.
const least_part_size = 1 << 20

const byte_order_mark = "\u{feff}"

// Passes the rows to `add_stretch` or `add_row`, as `Sheet.add_text` does. Each part of the file
// has its own state, and these are returned in order. `may_join` says whether parts that were
// accepted one by one would also be accepted together.
pub fn read<S: Copy + Owned>(
  path: Path?,
  wanted: [Text],
  start: S,
  add_stretch: concurrent fn(edit S, Stretch) -> Bool,
  add_row: concurrent fn(edit S, Sheet) fails BadLine,
  may_join: fn([S]) -> Bool,
  part_size: Size = least_part_size,
) -> List<S> {
  opened = if path is some(name) { io.open(name) } else { io.open_stdin() }
  file = take opened else return [read_in_order(io.stdin(), wanted, start, add_stretch, add_row)]
  stat = file.stat()
  count = if stat.kind is :file { min(cores.count(), stat.size / part_size) } else { 1 }
  if count > 1
      and (read_in_parts(file, stat.size, count, wanted, start, add_stretch, add_row) catch _ {
        none
      }) is some(parts)
      and may_join(parts) {
    return parts
  }

  [read_in_order(file.into_reader(), wanted, start, add_stretch, add_row)]
}

fn read_in_order<S: Copy>(
  take reader: io.Reader,
  wanted: [Text],
  take state: S,
  add_stretch: fn(edit S, Stretch) -> Bool,
  add_row: fn(edit S, Sheet) fails BadLine,
) -> S {
  var sheet = Sheet(wanted)
  skip_byte_order_mark(edit reader)
  each_piece(
    (edit room) => {
      size = min(reader.fill(1), room.size)
      room[..size].copy_from(reader.buffered()[..size])
      reader.skip(size)
      size
    },
    (text, size) => sheet.add_text(text, size, edit state, add_stretch, add_row),
  )

  sheet.finish()
  state
}

// Returns none if the file has no rows, or has become shorter.
fn read_in_parts<S: Copy + Owned>(
  file: io.File,
  size: Size,
  count: Int,
  wanted: [Text],
  start: S,
  add_stretch: concurrent fn(edit S, Stretch) -> Bool,
  add_row: concurrent fn(edit S, Sheet) fails BadLine,
) -> List<S>? {
  var reader = file.reader(max_bytes: size), top = Sheet(wanted)
  skip_byte_order_mark(edit reader)
  while top.header is none {
    line = try reader.read_until('\n')
    _ = top.add_line(line.strip_suffix("\r") else line)
  }

  // A CR at the very end of a file isn't part of a line ending.
  if reader.position() == size { return none }
  header = try top.header

  var parts = List<(Int, Int)>()
  for number in 1..=count {
    from = reader.position()
    _ = reader.seek(max(from, size * number / count))
    _ = reader.read_until('\n')
    parts.push((from, reader.position()))
  }

  if reader.position() != size { return none }
  cores.map(parts, ((from, to)) => {
    var part = Sheet.under(header), state = copy start, at = from
    each_piece(
      (edit room) => {
        wanted_size = min(to - at, room.size)
        if file.read_at(at, edit room[..wanted_size]) < wanted_size { fail file.error(:changed) }
        at += wanted_size
        wanted_size
      },
      (text, end) => part.add_text(text, end, edit state, add_stretch, add_row),
    )

    part.finish()
    state
  })
}

fn skip_byte_order_mark(edit reader: io.Reader) {
  _ = reader.fill(byte_order_mark.size)
  if reader.buffered().starts_with(byte_order_mark) { reader.skip(byte_order_mark.size) }
}

// Calls `fill` until it adds no bytes, and passes them on in whole lines, as `Sheet.add_text`
// needs.
inline fn each_piece<E>(fill: fn(edit [u8]) -> Size fails E, add: fn([u8], Size) fails E) {
  var buffer = List<u8>(), held: Size = 0
  loop {
    buffer.grow_to(held + piece_size + window_size, 0)
    added = fill(edit buffer[held..held + piece_size])
    if added == 0 { return add(buffer, held) }
    if buffer[held..held + added].find_last('\n') is some(last) {
      end = held + last + 1
      add(buffer, end)
      held = added - last - 1
      buffer.copy_items(end, 0, held)
    } else {
      held += added
    }
  }
}
