import system { FakeDisk }
import ./tally { Point }
import ./tree_shape { Leaf }
import ./wavelet_tree { Merger, Points }

with Fs, Disk, FileInfo, FileControl = FakeDisk.new()

const position_count = 3000

// Every position has a point of each value.
data Grid { scale: Int }

Grid is Points {
  spec fn points(self) -> List<Point> {
    range_list(0, 3 * position_count)
      .map(at => Point { position: at / 3, value: at % 3, weight: at / 3 * @scale + at % 3 })
  }

  fn gather(self, value: u32, edit merger: Merger) {
    merger.add(List.filled_by(position_count, at => u32(at)), at => Tally {
      count: 1,
      weight: at * @scale + value,
    })
  }
}

test "a tree on disk gives the same tallies by short reads as by one copy" {
  leaves = List.filled_by(3, value => Leaf {
    value: u32(value),
    fork_depth: 1,
    point_count: position_count,
  })

  (pieces, _) = wavelet_tree.build(Grid { scale: 1 << 32 }, leaves, position_count)
  file = concat(["top", pieces.flatten()])
  io.save("tree", file)
  in_memory = Store.in_memory(file, 3)
  on_disk =
    Store.on_disk(io.open("tree"), Span { start: 3, end: file.size }, io.open("tree").stat())

  values = each(Span { start: 0, end: 3 }, Span { start: 1, end: 3 }, Span { start: 0, end: 1 })
  spans = List.filled_by(20, n => Span { start: 7 * n, end: position_count - 64 * n })
  expected = in_memory.tallies(position_count, values, spans)
  expect on_disk.tallies(position_count, values, spans) == expected
  for at, span in spans {
    expect on_disk.tallies(position_count, values, [span]) == [expected[at]]
    expect expected[at].count == span.size() * values.size()
  }
}
