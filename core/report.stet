// What a collection freed, and why.

import ./explain { Region, Remains }
import ./ids { Id }
import ./wording { Wording }

// A report holds the names of the world as it was, and the links that couldn't open, though none of
// its data. Dropping the report frees those too.
pub type Report { remains: Remains }

pub fn new(take remains: Remains) -> Report { Report { remains } }

pub fn Report.kept_count(self) -> Size { @remains.marks.kept.count() }

pub fn Report.freed_count(self) -> Size { @remains.roster.size - @kept_count() }

// Returns the things that were freed, oldest first.
pub fn Report.freed(self) -> List<Id> { @remains.roster.ids_at(@remains.freed()) }

// Says what sealed off each freed thing. This is worked out on each call, so that a game that never
// asks doesn't pay for it.
pub fn Report.regions(self) -> List<Region> { @remains.regions() }

// Returns the name of a thing that was in the world before the collection, freed or not. It also
// knows a key that was freed earlier, if a door that was sealed for want of it still led somewhere.
// A door that was added after its key was freed supplies no name.
pub fn Report.name(self, id: Id) -> Str? { @wording().name(id) }

fn Report.wording(self) -> Wording { Wording { roster: @remains.roster, seals: @remains.seals } }

// How many of a region's things `text` names.
const names_shown = 5

// Explains the collection in words, for the game's authors.
pub fn Report.text(self) -> Text {
  wording = @wording()
  var out = "Freed {@freed_count().with_commas()} of {@remains.roster.size.with_noun("thing")}.\n"
  for region in @regions() {
    out.add("- {region.things.first_items(names_shown).map(id => wording.quoted(id)).join(", ")}")
    unnamed = region.things.size - names_shown
    if unnamed > 0 { out.add(" and {unnamed.with_commas()} more") }
    out.add("\n")
    wording.add_cause(region.cause, edit out)
  }

  out
}
