// What a collection freed, and why.

import leftbehind { Barrier, Id, Missing, Region, Way, player }
import ./explain
import ./heap { Heap }
import ./mark { Marks }

// A report holds the names and links of the world as it was, though none of its data. Dropping the
// report frees those too.
pub type Report { heap: Heap, marks: Marks }

pub fn new(take heap: Heap, take marks: Marks) -> Report {
  heap.data = []
  Report { heap, marks }
}

pub fn Report.kept_count(self) -> Size { @marks.kept.count() }

pub fn Report.freed_count(self) -> Size { @heap.ids.size - @kept_count() }

// Returns the things that were freed, oldest first.
pub fn Report.freed(self) -> List<Id> {
  @marks.kept.complement(@heap.ids.size).list().map(slot => @heap.ids[slot])
}

// Says what sealed off each freed thing. This is worked out on each call, so that a game that never
// asks doesn't pay for it.
pub fn Report.regions(self) -> List<Region> { explain.regions(@heap, @marks) }

// Returns the name of a thing that was in the world before the collection, or of a sealed door's
// key.
pub fn Report.name(self, id: Id) -> Str? { @heap.name(id) }

// How many of a region's things `text` names.
const names_shown = 5

// Explains the collection in words, for the game's authors.
pub fn Report.text(self) -> Text {
  var out = "Freed {@freed_count().with_commas()} of {@heap.ids.size.with_noun("thing")}.\n"
  for region in @regions() {
    out.add("- {region.things.first_items(names_shown).map(id => @quoted(id)).join(", ")}")
    unnamed = region.things.size - names_shown
    if unnamed > 0 { out.add(" and {unnamed.with_commas()} more") }
    out.add("\n")
    match region.cause {
      :barred(barriers) => for barrier in barriers { @add_barrier(barrier, edit out) }
      :one_way(way) => out.add("  {@way_text(way)} led out, and nothing leads back.\n")
      :unlinked => out.add("  Nothing that's left leads to this.\n")
    }
  }

  out
}

fn Report.add_barrier(self, barrier: Barrier, edit out: Text) {
  out.add("  {@way_text(barrier.way)} ")
  match barrier.obstacle {
    :used_up => out.add("was used up.\n")
    :removed => out.add("was removed.\n")
    :locked(needs) => {
      out.add("is locked for good.\n")
      for missing in needs { out.add("    {@missing_text(missing)}\n") }
    }
  }
}

fn Report.missing_text(self, missing: Missing) -> Text {
  if missing.source is :freed {
    return "It needs thing {missing.fact.thing()}, which an earlier collection freed."
  }

  need = match missing.fact {
    :has(id) => "It needs {@quoted(id)}"
    :lacks(id) => "It needs the player to be rid of {@quoted(id)}"
  }

  match missing.source {
    :behind_own_lock(way) => "{need}, but {@way_text(way)} is behind that same lock."
    :out_of_reach(way) => "{need}, but {@way_text(way)} is out of reach."
    :gone(way) => "{need}, but {@way_text(way)} is gone."
    :nothing => "{need}, and nothing can bring that about."
    :ruled_out => "{need}, which an earlier collection ruled out."
    :freed => panic("that has no name")
  }
}

fn Report.way_text(self, way: Way) -> Text {
  label = escaped(way.label, ']')
  if way.from == player { "[{label}]" } else { "[{label}] at {@quoted(way.from)}" }
}

fn Report.quoted(self, id: Id) -> Text {
  name = @name(id) else panic("an explanation names only things that the world had")
  "\"{escaped(name, '"')}\""
}

fn escaped(text: Str, closer: Char) -> Text {
  var out = ""
  for char in text.chars {
    if char is '\\' | '\n' | '\r' or char == closer { out.push('\\') }
    out.push_char(if char == '\n' { 'n' } else if char == '\r' { 'r' } else { char })
  }

  out
}
