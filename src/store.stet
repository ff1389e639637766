// Where an index's lines are kept, as points that can be added up by rectangles.

import io
import ./first_format/saved_index
import ./tally { Span, Tally }
import ./wavelet_tree { InMemory, Origin, Route, Source }

// `start` and `tree` say where the wavelet tree is in its file.
pub type Store =
  | in_memory(file: List<u8>, start: Size)
  | on_disk(file: io.File, tree: Span)
  | first_format(saved_index.Index)

// A short read takes about as long as a long one does for this many bytes.
const bytes_per_read = 2 << 10

// Adds up the points that have these values, in each span of positions.
pub fn Store.tallies(self, position_count: Size, values: Span, wanted: [Span]) -> List<Tally> {
  match self {
    :in_memory(file, start) => {
      source = InMemory { bytes: file }
      Route.to(source, start, position_count, values).tallies(source, wanted)
    }
    :on_disk(file, tree) => {
      // A tally takes at least six short reads.
      source = OnDisk { file }
      route = Route.to(source, tree.start, position_count, values)
      if wanted.size * 6 * bytes_per_read < route.byte_size() {
        return route.tallies(source, wanted)
      }

      (bytes, moved) = route.copied(source)
      moved.tallies(InMemory { bytes }, wanted)
    }
    :first_format(saved) => wanted.map(positions => saved.tally(positions, values))
  }
}

// Returns a copy in memory, if this many calls of `tallies` would read more than all of the tree.
// Each reads at least the root's bit vector.
pub fn Store.loaded_for(self, position_count: Size, call_count: Size) -> Store? {
  :on_disk(file, tree) = self else return none
  if call_count < tree.size() / (position_count / 8 + bytes_per_read) { return none }
  :in_memory(read_span(file, tree), 0)
}

// The file's size is known, so these fail only if it has changed, or the disk does.
pub fn read_span(file: io.File, span: Span) -> List<u8> {
  file.read_exact(span.start, span.size()) else fail file.error(:changed)
}

pub fn read_into(file: io.File, at: Size, edit room: [u8]) {
  if file.read_at(at, edit room) < room.size { fail file.error(:changed) }
}

type OnDisk { file: read io.File }

OnDisk is Source {
  spec fn origin(self) -> Origin { :disk(@file.name) }

  inline fn view<R: Plain>(self, at: Size, size: Size, f: fn([u8]) -> R) -> R fails io.Error {
    var buffer = [u8(0); wavelet_tree.reach]
    read_into(@file, at, edit buffer[..size])
    f(buffer[..size])
  }

  fn fill(self, at: Size, edit room: [u8]) fails io.Error { read_into(@file, at, edit room) }
}
