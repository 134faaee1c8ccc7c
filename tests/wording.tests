// How names, labels and counts are written in a report and in both answers, and how errors read.

import leftbehind { Id, LinkId, World, player }
import random { Rng }
import ./plain { Plain }
import ./twins { random_story }

test "a name or a label is escaped in text, and not as data" {
  var world = World.new()
  hall = world.add("hall")
  cell = world.add("cell")
  (name, label) = ("Bob \"the [Bold]\"\n\\o/", "Say:\n\"open\" [now]")
  bob = world.add(name)
  say = world.link(hall, label, to: cell)
  world.move_to(hall)
  expect world.exits()[0].label == label and world.what_keeps([cell]).ways_in[0].way.label == label
  expect world.why_kept(cell).text().lines()
    == [`"cell" is kept by 1 link.`, `- [Say:\n"open" [now\]] at "hall" (link 0) leads to "cell".`]

  world.unlink(say)
  report = world.collect()
  expect report.name(bob) == name[..]
  expect report.text().lines() == [
    `Freed 2 of 4 things.`,
    `- "cell"`,
    `  [Say:\n"open" [now\]] at "hall" was removed.`,
    `- "Bob \"the [Bold]\"\n\\o/"`,
    `  Nothing that's left leads to this.`,
  ]
}

// Returns every report and answer of a random story, whose things and links have these names and
// labels. The player is led away from one thing at a time.
fn all_told(plain: Plain, names: [Text], labels: [Text]) -> Text {
  var world = World.new(), told = ""
  things = names.map(name => world.add(name))
  for n, link in plain.links {
    _ = world.link(
      link.from,
      labels[n],
      link.to,
      link.needs,
      link.effects,
      link.is_once,
      link.is_hidden,
    )
  }

  world.move_to(plain.state.here)
  for id in plain.state.held { world.make(:has(id)) }
  for n, pin in things.map(id => world.link(player, labels[0], to: id)) {
    told.add(world.what_keeps(things).text())
    for id in things { told.add(world.why_kept(id).text()) }
    told.add(world.collect().text())
    for link in [pin, LinkId(n)] { world.unlink(link) }
  }

  told
}

// A text with its names and labels taken out, as a reader would who knows only the escapes.
data Reading { frame: Text = "", strings: List<Text> = [] }

fn read_back(text: Str) -> Reading {
  var reading = Reading {}, closer: Char? = none, string = "", is_escaped = false
  for char in text.chars {
    if closer is none {
      reading.frame.push_char(char)
      if char is '"' | '[' {
        closer = if char == '[' { ']' } else { '"' }
      }
    } else if is_escaped {
      expect char is 'n' | 'r' | '\\' or char == closer
      string.push_char(if char == 'n' { '\n' } else if char == 'r' { '\r' } else { char })
      is_escaped = false
    } else if char == '\\' {
      is_escaped = true
    } else if char == closer {
      reading.strings.push(replace(edit string, ""))
      closer = none
    } else {
      expect char is not ('\n' | '\r')
      string.push_char(char)
    }
  }

  expect closer is none
  reading
}

fn awkward_text(edit rng: Rng) -> Text {
  parts = ["\n", "\r", "\\", "\"", "[", "]", "n", "r", "- ", "\t", "é", "\u{2028}"]
  List.filled_by(rng.below(6), _ => parts[rng.below(parts.size)]).join("")
}

test "no name or label changes the lines around it, and each reads back as it was" (seed: u32) {
  var rng = random.new(seed)
  (thing_count, link_count) = (8, 20)
  plain = random_story(edit rng, thing_count, link_count).plain
  numbers = List.filled_by(thing_count + link_count, n => "{n}")
  awkward = numbers.map(_ => awkward_text(edit rng))
  expected = read_back(all_told(plain, numbers[..thing_count], numbers[thing_count..]))
  found = read_back(all_told(plain, awkward[..thing_count], awkward[thing_count..]))
  expect found.frame == expected.frame

  // The player's own name isn't one of them.
  expect found.strings
    == expected.strings.map(string => if string.to_int() is some(n) { awkward[n] } else { string })
}

test "every count has commas, and no id does" {
  var world = World.new()
  rooms = List.filled_by(10_001, n => world.add("r{n + 1}"))
  for n in 0..10_000 { _ = world.link(rooms[n], "walk", to: rooms[n + 1]) }
  world.move_to(rooms[9000])
  expect world.why_kept(rooms[10_000]).text().starts_with("\"r10001\" is kept by 1,000 links.\n")
  expect world.what_keeps(rooms).text() == """
    Kept 1,001 of 10,001 things.
    - The player is at "r9001".
    - [walk] at "r9001" (link 9000) leads to "r9002".

    """
  expect world.collect().text() == """
    Freed 9,000 of 10,002 things.
    - "r1", "r2", "r3", "r4", "r5" and 8,995 more
      [walk] at "r9000" led out, and nothing leads back.

    """

  expect world.why_kept(rooms[8999]).text() == "Thing 9000 was freed by an earlier collection.\n"
  _ = world.link(player, "door", to: world.add("crypt"), needs: [:has(rooms[8999])])
  expect world.collect().text().contains("It needs thing 9000, which")
}

fn error_text<E: Shown>(call: fn() fails E) -> Text? {
  call() catch e { return "{e}" }
  none
}

test "a refused edit, move or save says why in words" {
  var world = World.new()
  (hall, ruin, night) = (world.add("hall"), world.add("ruin"), world.add("night"))
  sunbathe = world.link(hall, "sunbathe", needs: [:lacks(night)])
  world.move_to(hall)
  world.make(:has(night))
  expect world.collect().freed() == [ruin]

  expect error_text(() => world.move_to(ruin))
    == "thing 2 was freed: pin it or promise it before collecting"
  expect error_text(() => world.move_to(Id(9))) == "this world has no thing 9"
  expect error_text(() => world.unlink(LinkId(1))) == "this world has no link 1"
  expect error_text(() => world.make(:lacks(night)))
    == "losing thing 3 was ruled out: promise it before collecting"
  expect error_text(() => world.follow(sunbathe)) == "that way is locked"
  expect error_text(() => world.follow(LinkId(1))) == "that way isn't here"
  expect error_text(() => { _ = World.load([1, 2, 3]) }) == "that isn't a saved game"
  expect error_text(() => { _ = World.load("LEFT") }) == "the saved game is damaged"
  expect error_text(() => { _ = World.load(concat(["LEFT", [5]])) })
    == "the saved game has version 5, and only 1 to 4 are known"
}
