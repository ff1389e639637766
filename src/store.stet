// Where an index's lines are kept, as points that can be added up by rectangles.

import io
import ./first_format/saved_index
import ./tally { Point, Span, Tally }
import ./wavelet_tree { Family, InMemory, Origin, Route, Source, are_scans, walks_are_scans }

// `start` and `tree` say where the wavelet tree is in its file, and `checked` is how that file
// looked when its checksum was tested.
pub type Store =
  | in_memory(file: List<u8>, start: Size)
  | on_disk(file: io.File, tree: Span, checked: io.Stat)
  | first_format(saved_index.Index)

// A short read takes about as long as a long one does for this many bytes.
const bytes_per_read = 2 << 10

// And a span's walk along a route, for this many.
const bytes_per_walk = 1 << 8

// Some points, the bytes of their tree, and all that's in the file which has those.
pub spec data Saved { points: List<Point>, tree: List<u8>, file: List<u8> }

// Whether the store has this tree, and each read of its file so far has agreed with that.
pub spec fn Store.has(self, saved: Saved, position_count: Size) -> Bool {
  wavelet_tree.is_tree_of(saved.tree, position_count, saved.points)
    and @leads_to(saved)
    and wavelet_tree.follows_reads()
    and (self is :in_memory(_, _)
      or (self is :on_disk(file, _, _) and io.holds(file.name, saved.file)))
}

pub spec fn Store.leads_to(self, saved: Saved) -> Bool {
  match self {
    :in_memory(file, start) => appears_at(file, saved.tree, start)
    :on_disk(_, tree, _) => saved.file.size <= 1 << 48
      and tree.size() == saved.tree.size
      and appears_at(saved.file, saved.tree, tree.start)
    :first_format(_) => false
  }
}

// Adds up the points that have these values, in each span of positions.
pub fn Store.tallies(self, position_count: Size, values: Span, wanted: [Span]) -> List<Tally> {
  claim never uses files except [files.read]
  claim never uses files except [OnDisk.read_unchanged]
  claim every saved: Saved {
    if succeeds and @has(saved, position_count) {
      are_scans(result, saved.points, position_count, wanted, values)
    }
  }

  match self {
    :in_memory(file, start) => {
      source = InMemory { bytes: file }
      tallies = Route.to(source, start, position_count, values).tallies(source, wanted)
      prove every saved: Saved {
        if @has(saved, position_count) {
          are_scans(tallies, saved.points, position_count, wanted, values)
        }
      } by {
        walks_are_scans(
          saved.tree,
          saved.points,
          Family { file, start, parent_entries: position_count, values },
          wanted,
          tallies,
        )
      }

      tallies
    }
    :on_disk(file, tree, checked) => {
      tallies = OnDisk { file, checked }.tallies(tree.start, position_count, values, wanted)
      prove every saved: Saved {
        if @has(saved, position_count) {
          are_scans(tallies, saved.points, position_count, wanted, values)
        }
      } by {
        walks_are_scans(
          saved.tree,
          saved.points,
          Family { file: saved.file, start: tree.start, parent_entries: position_count, values },
          wanted,
          tallies,
        )
      }

      tallies
    }
    :first_format(saved) => wanted.map(positions => saved.tally(positions, values))
  }
}

// For each range of values, adds up its points in all of these spans of positions.
pub fn Store.tallies_by_value(
  self,
  position_count: Size,
  values: [Span],
  wanted: [Span],
) -> List<Tally> {
  proved require self is :in_memory(_, _), tally.are_in_order(values)
  proved require every span in wanted { span.end <= position_count }
  claim every saved: Saved {
    if @has(saved, position_count) {
      wavelet_tree.are_scans_by_value(result, saved.points, wanted, values)
    }
  }

  :in_memory(file, start) = self else panic("the tree has been loaded")
  wavelet_tree.tallies_by_value(file, start, position_count, wanted, values)
}

fn OnDisk.tallies(
  self,
  start: Size,
  position_count: Size,
  values: Span,
  wanted: [Span],
) -> List<Tally> {
  claim every file: List<u8> {
    if succeeds and io.holds(@file.name, file) and wavelet_tree.follows_reads() {
      wavelet_tree.are_walked(
        Family { file, start, parent_entries: position_count, values }.stops(0),
        wanted,
        result,
      )
    }
  }

  // A tally takes at least six short reads.
  route = Route.to(self, start, position_count, values)
  if wanted.size * 6 * bytes_per_read < route.byte_size() { return route.tallies(self, wanted) }
  (bytes, moved) = route.copied(self)
  moved.tallies(InMemory { bytes }, wanted)
}

// Returns a copy in memory, if this many calls of `tallies` would read more than all of the tree.
// Each reads at least the root's bit vector, and takes `spared_walks` that a copy would spare it.
pub fn Store.loaded_for(
  self,
  position_count: Size,
  call_count: Size,
  spared_walks: Size,
) -> Store? {
  claim if succeeds and result is some(loaded) { loaded is :in_memory(_, _) }
  claim if succeeds {
    after read_span returned _ { fail_if_changed returned _ }
  }

  claim every saved: Saved {
    if succeeds and @has(saved, position_count) and result is some(loaded) {
      loaded.has(saved, position_count)
    }
  }

  :on_disk(file, tree, checked) = self else return none
  bytes_per_call = position_count / 8 + bytes_per_read + spared_walks * bytes_per_walk
  if call_count < tree.size() / bytes_per_call { return none }
  bytes = read_span(file, tree)
  fail_if_changed(file, checked)
  :in_memory(bytes, 0)
}

// The file's size is known, so these fail only if it has changed, or the disk does.
pub fn read_span(file: io.File, span: Span) -> List<u8> {
  file.read_exact(span.start, span.size()) else fail file.error(:changed)
}

pub fn read_into(file: io.File, at: Size, edit room: [u8]) {
  if file.read_at(at, edit room) < room.size { fail file.error(:changed) }
}

// A build replaces an index and leaves the open file alone, but another program might write over
// it.
pub fn fail_if_changed(file: io.File, checked: io.Stat) {
  claim if succeeds { last io.File.stat returned now and now == checked }

  if file.stat() != checked { fail file.error(:changed) }
}

type OnDisk { file: read io.File, checked: io.Stat }

// Bytes that the checksum didn't cover could lead anywhere, so each read is checked before it's
// used.
fn OnDisk.read_unchanged(self, at: Size, edit room: [u8]) {
  claim if succeeds {
    after read_into returned _ { fail_if_changed returned _ }
  }

  read_into(@file, at, edit room)
  fail_if_changed(@file, @checked)
}

OnDisk is Source {
  spec fn origin(self) -> Origin { :disk(@file.name) }

  inline fn view<R: Plain>(self, at: Size, size: Size, f: fn([u8]) -> R) -> R fails io.Error {
    var buffer = [u8(0); wavelet_tree.reach]
    @read_unchanged(at, edit buffer[..size])
    f(buffer[..size])
  }

  fn fill(self, at: Size, edit room: [u8]) fails io.Error { @read_unchanged(at, edit room) }
}
