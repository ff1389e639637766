// Spans for the tests of both wavelet trees.

import random

pub fn spans_up_to(limit: Size) -> List<Span> {
  var spans = List<Span>()
  for end in 0..=limit {
    for start in 0..=end { spans.push(Span { start, end }) }
  }

  spans
}

pub fn random_span(edit rng: random.Rng, limit: Size) -> Span {
  (a, b) = (rng.below(limit + 1), rng.below(limit + 1))
  Span { start: min(a, b), end: max(a, b) }
}
