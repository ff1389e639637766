// Why the spans that a calendar gives have each of a period's lines once.

part of calendar

pub spec fn Calendar.is_page(self, page: Page) -> Bool {
  page.positions.start < page.positions.end <= @slots.size
    and every at, slot in @slots { page.positions.has(at) == (slot.month == page.month) }
}

// Whether these are, in order, the pages for all of these months that have slots.
pub spec fn Calendar.are_pages(self, pages: [Page], months: Span) -> Bool {
  (every page in pages { @is_page(page) and months.has(page.month) })
    and (every at in 1..pages.size { pages[at - 1].month < pages[at].month })
    and every slot in @slots {
      pages.count(page => page.month == slot.month) == Int(months.has(slot.month))
    }
}

// Whether these are just the positions of some departments in one month.
pub spec fn Calendar.is_span(self, positions: Span, month: Int, departments: Span) -> Bool {
  positions.end <= @slots.size and every at, slot in @slots {
    positions.has(at) == (slot.month == month and departments.has(slot.department))
  }
}

// Whether the page's slots before a position are before a department, and at most a few more are.
spec fn Calendar.is_near(self, page: Page, position: Int, department: Int, few: Int) -> Bool {
  page.positions.start <= position <= page.positions.end and every at, slot in @slots {
    if page.positions.has(at) {
      (if at < position { slot.department < department })
        and if at >= position + few { slot.department >= department }
    }
  }
}
