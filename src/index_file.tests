import system { FakeDisk }
import tasks
import ./crossing { Tree }
import ./drill { Plan }
import ./explanation { Goal }
import ./fixtures { everything, file_of }
import ./ledger { Ledger }
import ./money { Money }
import ./report
import ./total { Total }

const first_release: [u8] = embed "../test/two_lines.index"
const second_release: [u8] = embed "../test/two_lines_v2.index"
const first_dated: [u8] = embed "../test/two_lines_v3.index"

with Fs, Disk, FileInfo, FileControl = FakeDisk.new()

fn sample_file() -> List<u8> {
  var ledger = Ledger()
  ledger.add("Safety/Fire", "Goods/Fuel", 120.50)
  ledger.add("Parks", "Goods", -20.25)
  file_of([ledger])
}

fn dated_file() -> List<u8> {
  var ledger = Ledger(is_dated: true)
  ledger.add("Safety/Fire", "Goods/Fuel", 120.50, period.month_of("2025-07"))
  ledger.add("Parks", "Goods", -20.25, period.month_of("1900-01"))
  file_of([ledger])
}

test "an undated, a dated and a first-release index each read back as they were saved" {
  loaded = decode(each(sample_file(), dated_file(), copy first_release))
  expect loaded.total(everything) == Total { amount: 100.25, lines: 2 }
  expect loaded.total(loaded.find("Safety", "Goods/Fuel")) == Total { amount: 120.50, lines: 1 }
}

// The recorded types don't cover how bits and sums are packed, or how branches are numbered. If
// those change, so must the version, or an older file would give wrong totals.
test "an undated index is laid out as it was in the second release" {
  expect sample_file() == second_release
}

test "a dated index is laid out as it was when dates were added" {
  expect dated_file() == first_dated
}

test "a flipped bit anywhere is refused" {
  var file = each(sample_file(), dated_file(), copy first_release)
  for at in 0..file.size {
    for bit in 0..8 {
      file[at] ^= u8(1) << bit
      if at < signature.size {
        expect decode(file) fails :not_an_index
      } else {
        expect decode(file) fails :damaged
      }

      file[at] ^= u8(1) << bit
    }
  }
}

test "a file that's cut short or added to is refused" {
  file = each(sample_file(), dated_file(), copy first_release)
  for size in 0..signature.size { expect decode(file[..size]) fails :not_an_index }
  for size in signature.size..file.size { expect decode(file[..size]) fails :damaged }
  expect decode(file + [0]) fails :damaged
}

// Tiny pieces make any file a large one.
fn drill_from_disk(file: [u8], piece_size: Size = 100) -> Text {
  Fs.files["index"] = file
  with_open("index", Periods {}, drill_all, piece_size)
}

fn drill_all(index: Index) -> Text {
  plan = Plan { goal: Goal { top: 3, cover: 100 }, depth: 2, tree: none }
  report.drill_table(index, everything, plan).text()
}

test "a large file is refused for a flipped bit in any byte, or for any other size" {
  var file = each(sample_file(), dated_file(), copy first_release)
  expect drill_from_disk(file) == drill_all(decode(file))
  for at in 0..file.size {
    reason = if at < signature.size { Unreadable.not_an_index } else { Unreadable.damaged }
    expect refusal_from_disk(file[..at]) == reason
    file[at] ^= u8(1) << (at % 8)
    expect refusal_from_disk(file) == reason
    file[at] ^= u8(1) << (at % 8)
  }

  expect refusal_from_disk(file + [0]) == :damaged
}

fn refusal_from_disk(file: [u8]) -> Unreadable? {
  _ = drill_from_disk(file, 500) catch Unreadable(reason) { return reason }
  none
}

// Its tree is large enough that a narrow split reads it in place, and a wide one loads it.
fn large_file() -> List<u8> {
  var ledger = Ledger()
  for n in 0..8000 {
    ledger.add(
      "d{n % 3}/{n % 97}",
      "p{n % 4}/{n % 101}",
      Money.units((n % 7 - 2) * n * 10_000_000_007),
    )
  }

  file_of([ledger])
}

test "a tree that's read in place gives the answers that it does in memory" {
  file = large_file()
  expect drill_from_disk(file, 1 << 14) == drill_all(decode(file))
  _ = with_open("index", Periods {}, index => {
    expect index.loaded_for(5) is none and index.loaded_for(102) is not none
    ""
  }, 1 << 14)
}

test "there's no answer if the file is written over after it's checked" {
  io.save("index", sample_file())
  expect with_open("index", Periods {}, _ => {
    io.open_to_write("index").write_at(sample_file().size, [0])
    ""
  }, 100) fails io.Error { reason: :changed, .. }
}

test "a tree that's written over after it's checked is refused, and not followed" {
  file = sample_file()
  io.save("index", file)
  expect with_open("index", Periods {}, index => {
    io.open_to_write("index").write_at(0, List.filled(file.size + 1, u8(0xff)))
    drill_all(index)
  }, 100) fails io.Error { reason: :changed, .. }
}

const large: List<u8> = large_file()

test "whatever is written over a checked index, a question about it is refused" (
  noise: (u8, List<u8>),
  eighths: u8,
  tree: Tree,
  is_wide: Bool,
) {
  start = large.size * (eighths % 8) / 8
  pattern = [noise.0] + noise.1
  io.save("index", large)
  expect with_open("index", Periods {}, index => {
    _ = tasks.sleep(1s)
    io.open_to_write("index")
      .write_at(start, List.filled_by(large.size - start, at => pattern[at % pattern.size]))
    index.split(index.find("/", if is_wide { "p0" } else { "/" }), tree)
  }, 1 << 14) fails io.Error { reason: :changed, .. }
}

test "pieces are written in order, in whole blocks" (pieces: List<List<u8>>) {
  var written = List<u8>()
  write(pieces, block => {
    expect written.size % 5 == 0
    written.extend(block)
  }, 5)

  expect written == pieces.flatten()
}
