import ./index { Crossing, Total }
import ./indexer
import ./ledger { Ledger }

const first_release: [u8] = embed "../test/two_lines.index"
const second_release: [u8] = embed "../test/two_lines_v2.index"

fn sample_file() -> List<u8> {
  var ledger = Ledger()
  ledger.add("Safety/Fire", "Goods/Fuel", 120.50)
  ledger.add("Parks", "Goods", -20.25)
  indexer.build([ledger])
}

test "an index reads back as it was saved, by either release" {
  loaded = decode(each(sample_file(), copy first_release))
  expect loaded.total(Crossing.everything()) == Total { amount: 100.25, lines: 2 }
  expect loaded.total(loaded.find("Safety", "Goods/Fuel")) == Total { amount: 120.50, lines: 1 }
}

// The recorded types don't cover how bits and sums are packed, or how branches are numbered. If
// those change, so must the version, or an older file would give wrong totals.
test "an index is laid out as it was in the second release" {
  expect sample_file() == second_release
}

test "a flipped bit anywhere is refused" {
  var file = each(sample_file(), copy first_release)
  for at in 0..file.size {
    for bit in 0..8 {
      file[at] ^= u8(1) << bit
      if at < signature.size {
        expect decode(file) fails :not_an_index
      } else {
        expect decode(file) fails :damaged
      }

      file[at] ^= u8(1) << bit
    }
  }
}

test "a file that's cut short or added to is refused" {
  file = each(sample_file(), copy first_release)
  for size in 0..signature.size { expect decode(file[..size]) fails :not_an_index }
  for size in signature.size..file.size { expect decode(file[..size]) fails :damaged }
  expect decode(file + [0]) fails :damaged
}
