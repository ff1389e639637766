// In a dated budget, a line belongs to a *slot*, which is one department in one month. The slot is
// then the line's owner (src/run.stet), as its department is in an undated budget.

import ./period { Month }

// `department` is a spelling in a ledger, and a branch in an index.
pub data Slot { month: Month, department: u32 }

// Numbers the different slots, in the order that they come.
pub type Slots { pub readonly all: List<Slot> = [], numbers: Map<Slot, u32> = Map() }
  claim every slot, number in @numbers { @all.get(number) == slot }

pub fn Slots.new() -> Slots {
  claim result.all.size == 0

  Slots {}
}

pub inline fn Slots.number(edit self, slot: Slot) -> u32 {
  claim @all.get(result) == slot
  claim @all == old @all or @all == old @all + [slot]

  if @numbers.get(slot) is some(known) { return known }
  number = u32(@all.size)
  @numbers[slot] = number
  @all.push(slot)
  number
}

// Numbers the slots of some lines, which come as a list for each column.
pub fn Slots.number_all(edit self, months: [Month], departments: [u32]) -> List<u32> {
  require months.size == departments.size
  claim result.size == months.size and every row, number in result {
    @all.get(number) == Slot { month: months[row], department: departments[row] }
  }

  // The others keep their numbers, and no slot is made up.
  claim (old @all).is_prefix_of(@all)
  claim every at in old @all.size..@all.size { departments.has(@all[at].department) }

  var numbers = List<u32>()
  for row, month in months {
    numbers.push(@number(Slot { month, department: departments[row] }))
  }

  numbers
}
