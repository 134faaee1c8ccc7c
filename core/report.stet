// What a collection freed, and why.

import ./explain { Region }
import ./heap { Heap }
import ./ids { Id }
import ./mark { Marks }

// A report holds the names and links of the world as it was, though none of its data. Dropping the
// report frees those too.
pub type Report { heap: Heap, marks: Marks }

pub fn new(take heap: Heap, take marks: Marks) -> Report {
  heap.data = []
  Report { heap, marks }
}

pub fn Report.kept_count(self) -> Size { @marks.kept.count() }

pub fn Report.freed_count(self) -> Size { @heap.ids.size - @kept_count() }

// Returns the things that were freed, oldest first.
pub fn Report.freed(self) -> List<Id> {
  @marks.kept.complement(@heap.ids.size).list().map(slot => @heap.ids[slot])
}

// Says what sealed off each freed thing. This is worked out on each call, so that a game that never
// asks doesn't pay for it.
pub fn Report.regions(self) -> List<Region> { explain.regions(@heap, @marks) }

// Returns the name of a thing that was in the world before the collection, freed or not.
pub fn Report.name(self, id: Id) -> Str? { @heap.names.at(try @heap.slot_of(id)) }
