// Work that waits for the search to reach some size.

// The items of all sizes share one list. Positions count from 1, so that 0 can end a chain.
pub type Agenda<T: Plain> { newest: List<u32> = [], entries: List<Entry<T>> = [] }
  claim every at in @newest { at <= @entries.size }
  claim every at, entry in @entries { entry.earlier <= at }

data Entry<T: Plain> { item: T, earlier: u32 }

pub fn Agenda.new(likely_count: Size) -> Agenda<T> {
  var agenda = Agenda<T> {}
  agenda.entries.reserve(likely_count)
  agenda
}

// Nothing is due at this size or any later one.
pub inline fn Agenda.end(self) -> Size { @newest.size }

pub inline fn Agenda.add(edit self, size: Size, item: T) {
  if size >= @newest.size { @newest.grow_to(size + 1, 0) }
  @entries.push(Entry { item, earlier: @newest[size] })
  @newest[size] = u32(@entries.size)
}

// Replaces the list's items with those that are due at this size, newest first.
pub inline fn Agenda.list_due(self, size: Size, edit due: List<T>) {
  claim terminates

  due.clear()
  var at = @newest.get(size) else return
  while at != 0 {
    decreases at

    Entry { item, earlier } = @entries[at - 1]
    due.push(item)
    at = earlier
  }
}
