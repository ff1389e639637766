import random
import ./tally { random_span, spans_up_to }

data Mark { position: u32, value: u32, weight: Int }
data PointList { marks: List<Mark> }

PointList is Points {
  spec fn points(self) -> List<Point> {
    @marks.map(mark => Point { position: mark.position, value: mark.value, weight: mark.weight })
  }

  fn gather(self, value: u32, edit merger: Merger) {
    found = @marks.filter(point => point.value == value)
    merger.add(found.map(point => point.position), at => Tally {
      count: 1,
      weight: found[at].weight,
    })
  }
}

fn plain_tally(points: [Mark], positions: Span, values: Span) -> Tally {
  found = points.filter(point => {
    positions.start <= point.position < positions.end and values.start <= point.value < values.end
  })

  Tally { count: found.size, weight: found.sum(point => point.weight) }
}

// `fork_depth` decides the tree's shape.
fn tree_of(points: [Mark], position_count: Size, fork_depth: fn(u32) -> Size) -> List<u8> {
  leaves = Set.of(points.map(point => point.value)).keys().sorted().map(value => Leaf {
    value,
    fork_depth: fork_depth(value),
    point_count: points.count(point => point.value == value),
  })

  (pieces, whole) = build(PointList { marks: points }, leaves, position_count)
  expect whole == Tally { count: points.size, weight: points.sum(point => point.weight) }
  pieces.flatten()
}

fn tally_in(tree: [u8], position_count: Size, positions: Span, values: Span) -> Tally {
  source = InMemory { bytes: tree }
  route = Route.to(source, 0, position_count, values)
  found = route.tallies(source, [positions])

  // A copy of just the route's bytes has to do as well as the whole tree.
  (bytes, moved) = route.copied(source)
  expect moved.tallies(InMemory { bytes }, [positions]) == found
  found[0]
}

fn expect_every_rectangle(points: [Mark], position_count: Size, depths: [u8]) {
  tree = tree_of(points, position_count, value => depths[value] % 3)
  for positions in spans_up_to(position_count) {
    for values in spans_up_to(depths.size) {
      expect tally_in(tree, position_count, positions, values)
        == plain_tally(points, positions, values)
    }
  }
}

test "every rectangle of a small tree of any shape agrees with a scan" (
  drawn: List<(u8, u8, i32)>,
  depths: [u8; 8],
) {
  points = drawn.map(((position, value, weight)) => Mark {
    position: position % 5,
    value: value % 8,
    weight,
  })

  expect_every_rectangle(points, 5, depths)
}

test "random rectangles of a tree with many blocks and levels agree with a scan" {
  position_count = each(1, 20, 600, 5000)
  limit = each(1, 2, 33, 2000, 0xffff_ffff)
  depth_limit = each(1, 4, 1 << 32)  // A wide outline, a usual one, and one long chain.
  var rng = random.new(7)
  points = List.filled_by(1200, _ => Mark {
    position: u32(rng.below(position_count)),
    value: u32(rng.below(limit)),
    weight: (rng.below(2001) - 1000) * (1 << rng.below(40)),
  })

  tree = tree_of(points, position_count, value => Int(value) % depth_limit)
  for _ in 0..100 {
    (positions, values) = (random_span(edit rng, position_count), random_span(edit rng, limit))
    expect tally_in(tree, position_count, positions, values)
      == plain_tally(points, positions, values)
  }
}

test "a descent agrees with a scan, for any spans and any ranges of values" (seed: u64) {
  var rng = random.new(seed)
  (position_count, limit) = ([1, 20, 600][rng.below(3)], [1, 2, 33, 2000][rng.below(4)])
  depth_limit = [1, 4, 1 << 32][rng.below(3)]
  points = List.filled_by(rng.below(300), _ => Mark {
    position: u32(rng.below(position_count)),
    value: u32(rng.below(limit)),
    weight: rng.below(2001) - 1000,
  })

  tree = tree_of(points, position_count, value => Int(value) % depth_limit)
  wanted = List.filled_by(rng.below(6), _ => random_span(edit rng, position_count))
  bounds = List.filled_by(2 + rng.below(60), _ => rng.below(limit + 1)).sorted()
  ranges = List.filled_by(bounds.size - 1, at => Span { start: bounds[at], end: bounds[at + 1] })
  expect tallies_by_value(tree, 0, position_count, wanted, ranges) == ranges.map(values => {
    add_up(wanted.map(positions => plain_tally(points, positions, values)))
  })
}

test "weights whose sizes add up to the largest Int don't overflow" {
  half = Int.max_value() / 2
  weights = [half * each(1, -1), each(1, -1), half * each(1, -1)]
  points = weights.map(weight => Mark { position: u32(each(0..2)), value: u32(each(0..3)), weight })
  expect_every_rectangle(points, 2, [0, 1, 0])
}
