// How names, labels and counts are written in a report and in both answers.

import leftbehind { World }

test "a name or a label is escaped in text, and not as data" {
  var world = World.new()
  hall = world.add("hall")
  cell = world.add("cell")
  (name, label) = ("Bob \"the [Bold]\"\n\\o/", "Say:\n\"open\" [now]")
  bob = world.add(name)
  say = world.link(hall, label, to: cell)
  world.move_to(hall)
  expect world.exits()[0].label == label and world.what_keeps([cell]).ways_in[0].way.label == label
  expect world.why_kept(cell).text().lines()
    == [`"cell" is kept by 1 link.`, `- [Say:\n"open" [now\]] at "hall" (link 0) leads to "cell".`]

  world.unlink(say)
  report = world.collect()
  expect report.name(bob) == name[..]
  expect report.text().lines() == [
    `Freed 2 of 4 things.`,
    `- "cell"`,
    `  [Say:\n"open" [now\]] at "hall" was removed.`,
    `- "Bob \"the [Bold]\"\n\\o/"`,
    `  Nothing that's left leads to this.`,
  ]
}
