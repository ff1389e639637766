// The slots that a dated budget has lines in, by month and then by department. A slot's place in
// that order is its lines' position in the wavelet tree, so a branch is one span in each month.
//
// Only slots with lines are listed, so a stray date adds one position, however far off it is.

part proofs/calendar

import ./period { Month }
import ./slots { Slot }
import ./tally { Measure, Point, Span, scan }

pub type Calendar { pub readonly slots: List<Slot> }
  claim are_in_order(@slots)

spec fn are_in_order(slots: [Slot]) -> Bool {
  every later in 0..slots.size {
    every earlier in 0..later { key_of(slots[earlier]) < key_of(slots[later]) }
  }
}

inline fn key_of(slot: Slot) -> Int { Int(slot.month) * (1 << 32) + slot.department }

// Adds up the points of some departments in the months low..high, by looking at each one.
pub spec fn Calendar.scan(
  self,
  points: [Point],
  low: Int,
  high: Int,
  departments: Span,
  values: Span,
  measure: Measure,
) -> Int {
  points.sum(point => {
    is_in = @slots.get(point.position) is some(slot)
      and low <= slot.month < high
      and departments.has(slot.department)
      and values.has(point.value)
    if is_in { point.of(measure) } else { 0 }
  })
}

// Takes the slots in any order, and any number of times.
pub fn Calendar.new(take slots: List<Slot>) -> Calendar {
  slots.sort_by_int(slot => key_of(slot))
  slots.dedup()
  Calendar { slots }
}

pub fn Calendar.position_of(self, slot: Slot) -> u32 {
  claim @slots.get(result) == slot

  position = @slots.partition_point(other => key_of(other) < key_of(slot))
  if @slots.get(position) != slot { panic("the calendar has all of a budget's slots") }
  u32(position)
}

// From the first month that has lines to the last, if any do.
pub fn Calendar.extent(self) -> Extent? {
  claim (result is none) == @slots.is_empty()
  claim if result is some(extent) {
    (every slot in @slots { extent.first <= slot.month <= extent.last })
      and @slots[0].month == extent.first
      and @slots[@slots.size - 1].month == extent.last
  }

  Extent { first: (try @slots.first()).month, last: (try @slots.last()).month }
}

pub data Extent { first: Month, last: Month }

pub Extent is Shown {
  fn text(self) -> Text { "{period.month_text(@first)} to {period.month_text(@last)}" }
}

// The positions of one month's slots.
pub data Page { month: Month, positions: Span }

// Returns a page for each of these months that has lines, oldest first.
pub fn Calendar.pages(self, months: Span) -> List<Page> {
  claim @are_pages(result, months)

  var pages = List<Page>(), start: Size = @slots.partition_point(slot => slot.month < months.start)
  while start < @slots.size and @slots[start].month < months.end {
    invariant @lead_from(pages, months) and start <= @slots.size
    invariant every at, slot in @slots {
      (at < start) == (slot.month < month_after(pages, pages.size, months))
    }

    month = @slots[start].month
    end = @slots.partition_point(slot => slot.month <= month)
    pages.push(Page { month, positions: Span { start, end } })
    start = end
  }

  pages
}

// Returns the positions of some departments on each page.
pub fn Calendar.spans(self, pages: [Page], departments: Span) -> List<Span> {
  proved require every page in pages { @is_page(page) }
  claim @are_spans(result, pages, departments)

  var starts = pages.map(page => page.positions.start)
  @skip(pages, edit starts, Span { start: 0, end: departments.start })
  var ends = copy starts
  @skip(pages, edit ends, departments)
  List.filled_by(pages.size, at => Span { start: starts[at], end: ends[at] })
}

// Moves each page's position from the start of some departments to their end.
//
// Each step of this binary search is taken on all the pages before the next, so that their waits
// for memory overlap.
fn Calendar.skip(self, pages: [Page], edit positions: [Size], departments: Span) {
  proved require positions.size == pages.size and every at, page in pages {
    @is_page(page) and @is_near(page, positions[at], departments.start, 0)
  }

  claim every at, page in pages { @is_near(page, positions[at], departments.end, 0) }

  // No page lists a department twice, so there are at most this many to pass.
  var most = departments.size()
  slots = @slots[..]
  prove every at, page in pages { @is_near(page, positions[at], departments.end, most) } by {
    end_is_near(self, page, positions[at], departments)
  }

  while most > 0 {
    // On each page, the end is at most this many slots further on.
    invariant every at, page in pages { @is_near(page, positions[at], departments.end, most) }

    step = most - most / 2
    for at, page in pages {
      further = min(positions[at] + step, page.positions.end)
      is_passed = slots[further - 1].department < departments.end
      positions[at] = if is_passed { further } else { positions[at] }
    }

    most -= step
  }
}

// A slot is saved as its month and then its department, in 4 bytes each.
const slot_size = 8

pub spec fn Calendar.byte_size(self) -> Int { @slots.size * slot_size }

pub spec fn Calendar.is_saved_as(self, bytes: [u8]) -> Bool {
  bytes.size == @byte_size() and every at, slot in @slots {
    bytes.load_le32(at * slot_size) == slot.month
      and bytes.load_le32(at * slot_size + 4) == slot.department
  }
}

pub fn Calendar.to_bytes(self) -> List<u8> {
  claim @is_saved_as(result)

  var bytes = List<u8>()
  for slot in @slots {
    bytes.put_le32(u32(slot.month))
    bytes.put_le32(slot.department)
  }

  bytes
}

pub fn Calendar.from_bytes(bytes: [u8]) -> Calendar? {
  claim if result is some(loaded) { loaded.is_saved_as(bytes) }

  if bytes.size % slot_size != 0 { return none }
  var slots = List<Slot>()
  slots.reserve_exact(bytes.size / slot_size)
  for at in 0..bytes.size / slot_size {
    month = try Month.of(bytes.load_le32(at * slot_size))
    slot = Slot { month, department: bytes.load_le32(at * slot_size + 4) }
    if slots.last() is some(last) and key_of(last) >= key_of(slot) { return none }
    slots.push(slot)
  }

  Calendar { slots }
}
