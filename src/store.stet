// Where an index's lines are kept, as points that can be added up by rectangles.

import ./first_format/saved_index
import ./tally { Span, Tally }
import ./wavelet_tree { InMemory, Route }

// A wavelet tree runs from `start` to near the end of its file.
pub type Store = in_memory(file: List<u8>, start: Size) | first_format(saved_index.Index)

// A span of values, with the work that all tallies of it share already done.
pub type Band { values: Span, route: Route }

pub fn Store.band(self, position_count: Size, values: Span) -> Band {
  route = match self {
    :in_memory(file, start) => {
      var source = InMemory { bytes: file[start..] }
      Route.to(edit source, position_count, values)
    }
    :first_format(_) => Route.nowhere()
  }

  Band { values, route }
}

pub fn Store.tally(self, band: Band, positions: Span) -> Tally {
  match self {
    :in_memory(file, start) => {
      var source = InMemory { bytes: file[start..] }
      band.route.tally(edit source, positions)
    }
    :first_format(saved) => saved.tally(positions, band.values)
  }
}
