// The names by which a game refers to the parts of its world.
//
// Ids count up from 0 and are never reused, so they're the same whether or not the world has been
// collected, and a game can keep them in its own data.

// A room, a character, a key or a story flag.
pub type Id = distinct u32

// The thing that every world starts with, and that the collector marks from.
pub const player = Id(0)

// A door, an action or a line of dialogue.
pub type LinkId = distinct u32

// Something that's true or false of the player. To have a story flag means that it's set.
pub type Fact = has(Id) | lacks(Id)

pub fn Fact.thing(self) -> Id {
  match self {
    :has(id) | :lacks(id) => id
  }
}
