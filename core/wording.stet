// Puts things, links and causes into words, for the game's authors.

import ./explain { Barrier, Cause, Missing, Way }
import ./ids { Id, player }
import ./seals { Seals }
import ./things { Roster }

// Where the names come from. The seals have those of some keys that were freed.
pub data Wording { roster: read Roster, seals: read Seals }

pub fn Wording.name(self, id: Id) -> Str? { @roster.name(id) else @seals.name(id) }

// Adds indented lines, which belong under one that says what's freed.
pub fn Wording.add_cause(self, cause: Cause, edit out: Text) {
  match cause {
    :barred(barriers) => for barrier in barriers { @add_barrier(barrier, edit out) }
    :one_way(way) => out.add("  {@way_text(way)} led out, and nothing leads back.\n")
    :unlinked => out.add("  Nothing that's left leads to this.\n")
  }
}

fn Wording.add_barrier(self, barrier: Barrier, edit out: Text) {
  out.add("  {@way_text(barrier.way)} ")
  match barrier.obstacle {
    :used_up => out.add("was used up.\n")
    :removed => out.add("was removed.\n")
    :locked(needs) => {
      out.add("is locked for good.\n")
      for missing in needs { out.add("    {@missing_text(missing)}\n") }
    }
  }
}

fn Wording.missing_text(self, missing: Missing) -> Text {
  need = match missing.fact {
    :has(id) if missing.source is :freed => "It needs thing {id}"
    :has(id) => "It needs {@quoted(id)}"
    :lacks(id) => "It needs the player to be rid of {@quoted(id)}"
  }

  match missing.source {
    :behind_own_lock(way) => "{need}, but {@way_text(way)} is behind that same lock."
    :out_of_reach(way) => "{need}, but {@way_text(way)} is out of reach."
    :gone(way) => "{need}, but {@way_text(way)} is gone."
    :nothing => "{need}, and nothing can bring that about."
    :ruled_out => "{need}, which an earlier collection ruled out."
    :freed => "{need}, which an earlier collection freed."
  }
}

pub fn Wording.way_text(self, way: Way) -> Text {
  label = enclosed("[", way.label, "]")
  if way.from == player { label } else { "{label} at {@quoted(way.from)}" }
}

pub fn Wording.quoted(self, id: Id) -> Text {
  name = @name(id) else panic("an explanation names only things that the world had")
  enclosed("\"", name, "\"")
}

const may_need_escape = ascii_set("\\\n\r\"]")

// Players choose some names and labels, so none may end its line or close its own brackets.
fn enclosed(opener: Str, text: Str, closer: Str) -> Text {
  if text.bytes.find_in(may_need_escape) is none { return "{opener}{text}{closer}" }
  on_one_line = text.replace(`\`, `\\`).replace("\n", `\n`).replace("\r", `\r`)
  "{opener}{on_one_line.replace(closer, "\\{closer}")}{closer}"
}
