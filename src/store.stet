// Where an index's lines are kept, as points that can be added up by rectangles.

import io
import ./first_format/saved_index
import ./tally { Span, Tally }
import ./wavelet_tree { InMemory, Route, Source }

// `start` and `tree` say where the wavelet tree is in its file.
pub type Store =
  | in_memory(file: List<u8>, start: Size)
  | on_disk(file: io.File, tree: Span)
  | first_format(saved_index.Index)

// A span of values, with the work that all tallies of it share already done.
pub type Band { values: Span, route: Route }

pub fn Store.band(self, position_count: Size, values: Span) -> Band {
  route = match self {
    :in_memory(file, start) => Route.to(InMemory { bytes: file[start..] }, position_count, values)
    :on_disk(file, tree) => Route.to(OnDisk { file, start: tree.start }, position_count, values)
    :first_format(_) => Route.nowhere()
  }

  Band { values, route }
}

pub fn Store.tally(self, band: Band, positions: Span) -> Tally {
  match self {
    :in_memory(file, start) => band.route.tally(InMemory { bytes: file[start..] }, positions)
    :on_disk(file, tree) => band.route.tally(OnDisk { file, start: tree.start }, positions)
    :first_format(saved) => saved.tally(positions, band.values)
  }
}

// The short reads for one tally take about as long as one read of this many bytes.
const bytes_per_tally = 16 << 10

// Returns a copy in memory, if that's the quicker way to make this many tallies.
pub fn Store.loaded_for(self, tally_count: Size) -> Store? {
  :on_disk(file, tree) = self else return none
  if tally_count < tree.size() / bytes_per_tally { return none }
  :in_memory(read_span(file, tree), 0)
}

pub fn read_span(file: io.File, span: Span) -> List<u8> {
  file.read_exact(span.start, span.size()) else fail file.error(:changed)
}

type OnDisk { file: read io.File, start: Size }

OnDisk is Source {
  inline fn view<R: Plain>(self, at: Size, size: Size, f: fn([u8]) -> R) -> R fails io.Error {
    var buffer = [u8(0); wavelet_tree.reach]
    if @file.read_at(@start + at, edit buffer[..size]) < size { fail @file.error(:changed) }
    f(buffer[..size])
  }
}
