// Few enough that they repeat, and as far apart as they can be.
type Few = Int where 0 <= it <= 4
const months: [Month; 5] = [12, 24_300, 24_301, 24_303, 119_999]
const departments: [u32; 5] = [0, 1, 2, 4, u32.max_value()]

fn slots_of(drawn: [(Few, Few)]) -> List<Slot> {
  drawn.map(((month, department)) => Slot {
    month: months[month],
    department: departments[department],
  })
}

test "a branch's spans have just its slots in those months" (drawn: List<(Few, Few)>) {
  calendar = Calendar(slots_of(drawn))
  for wanted in [
    period.all_months,
    Span { start: 24_301, end: 24_303 },
    Span { start: 13, end: 99 },
  ] {
    for (start, end) in [(0, 1), (1, 3), (3, 4), (2, 5), (0, 1 << 32)] {
      branch = Span { start: Size(start), end: Size(end) }
      found = calendar.spans(calendar.pages(wanted), branch)
        .flat_map(span => copy calendar.slots[span.start..span.end])
      expected = slots_of(drawn).filter(slot => {
        wanted.start <= slot.month < wanted.end and start <= slot.department < end
      })

      expect Set.of(found) == Set.of(expected) and found.size == Set.of(found).size
    }
  }
}

test "a calendar reads back as it was saved" (drawn: List<(Few, Few)>) {
  calendar = Calendar(slots_of(drawn))
  expect Calendar.from_bytes(calendar.to_bytes()) == calendar
}

test "bytes that aren't slots in order aren't a calendar" {
  saved = Calendar(slots_of([(1, 1), (1, 2)])).to_bytes()
  for bytes in [saved[..15], saved + saved, saved[8..] + saved[8..], List.filled(8, u8(0))] {
    expect Calendar.from_bytes(bytes) is none
  }
}
