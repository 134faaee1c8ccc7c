// Why is this thing kept?

import leftbehind { Id, Step, Way, World, player }
import ./helpers { reload }

fn route_labels(world: World, id: Id) -> List<Text> {
  :route(steps) = world.why_kept(id).reason else panic("it should have a route")
  steps.map(step => step.way.label)
}

test "a route has the links that a door's place and needs rely on, by round and then by age" {
  var world = World.new()
  hall = world.add("hall")
  cellar = world.add("cellar")
  vault = world.add("vault")
  key = world.add("key")
  night = world.add("night")
  _ = world.link(hall, "iron door", to: vault, needs: [:has(key), :lacks(night)])
  _ = world.link(hall, "go down", to: cellar)
  _ = world.link(cellar, "take key", effects: [:has(key)])
  promise = world.promise(:lacks(night))
  world.move_to(hall)
  world.make(:has(night))
  route = """
    "vault" is kept by 4 links.
    - [go down] at "hall" (link 1) leads to "cellar".
    - [promise] (link 3) takes away "night".
    - [take key] at "cellar" (link 2) gives "key".
    - [iron door] at "hall" (link 0) leads to "vault".

    """
  expect world.why_kept(vault).text() == route
  _ = world.collect()
  reload(edit world)
  expect world.why_kept(vault).text() == route
  expect world.why_kept(hall).text() == "The player is at \"hall\".\n"
  expect world.why_kept(night).text() == "The player holds \"night\".\n"
  expect world.why_kept(player).text() == "The player is always kept.\n"

  world.unlink(promise)
  saved = world.save()
  expect world.why_kept(vault).text() == """
    "vault" would be freed.
      [iron door] at "hall" is locked for good.
        It needs the player to be rid of "night", but [promise] is gone.

    """
  expect world.save() == saved
  _ = world.promise(:lacks(night))
  expect world.why_kept(vault).text() == route.replace("link 3", "link 4")
}

test "a route is by the earliest round, and then the oldest link" {
  var world = World.new()
  hall = world.add("hall")
  attic = world.add("attic")
  tower = world.add("tower")
  _ = world.link(hall, "stairs", to: attic)
  _ = world.link(attic, "ladder", to: tower)
  lift = world.link(hall, "lift", to: tower)
  rope = world.link(hall, "rope", to: tower)
  world.move_to(hall)
  expect world.why_kept(tower).text() == """
    "tower" is kept by 1 link.
    - [lift] at "hall" (link 2) leads to "tower".

    """
  expect world.why_kept(tower).reason
    == :route([Step { way: Way { id: lift, label: "lift", from: hall }, to: tower, effects: [] }])
  world.unlink(lift)
  expect route_labels(world, tower) == ["rope"]
  world.unlink(rope)
  expect route_labels(world, tower) == ["stairs", "ladder"]
}

test "a route says only what it credits a link with, and may not be playable" {
  var world = World.new()
  hall = world.add("hall")
  dock = world.add("dock")
  island = world.add("island")
  coin = world.add("coin")
  ticket = world.add("ticket")
  hat = world.add("hat")
  _ = world.link(hall, "bribe", to: dock, needs: [:has(coin)], effects: [
    :has(hat),
    :lacks(coin),
    :has(ticket),
  ])
  _ = world.link(dock, "ferry", to: island, needs: [:has(ticket), :has(coin)])
  world.move_to(hall)
  world.make(:has(coin))
  expect world.why_kept(island).text() == """
    "island" is kept by 2 links.
    - [bribe] at "hall" (link 0) leads to "dock" and gives "ticket".
    - [ferry] at "dock" (link 1) leads to "island".

    """
}

test "a link that leads to a thing is said to give it too only if the route needs that" {
  var world = World.new()
  boat = world.add("boat")
  island = world.add("island")
  _ = world.link(player, "buy", to: boat, effects: [:has(boat), :has(boat)])
  _ = world.link(boat, "sail", to: island, needs: [:has(boat)])
  expect world.why_kept(boat).text().lines()[1] == "- [buy] (link 0) leads to \"boat\"."
  expect world.why_kept(island).text().lines()[1]
    == "- [buy] (link 0) leads to \"boat\" and gives \"boat\"."

  world.move_to(boat)
  world.make(:has(boat))
  expect world.why_kept(boat).reason == :at_hand(:here(boat))
}

test "a thing that would be freed has its region's cause, and one that was freed has none" {
  var world = World.new()
  hall = world.add("hall")
  vault = world.add("vault")
  key = world.add("key")
  _ = world.link(hall, "iron door", to: vault, needs: [:has(key)])
  _ = world.link(vault, "take key", effects: [:has(key)])
  world.move_to(hall)
  expect world.why_kept(key).text() == """
    "key" would be freed.
      [iron door] at "hall" is locked for good.
        It needs "key", but [take key] at "vault" is behind that same lock.

    """
  _ = world.collect()
  expect world.why_kept(key).text() == "Thing 3 was freed by an earlier collection.\n"
}

test "a cause names the links that are sealed, used up or removed" {
  var world = World.new()
  hall = world.add("hall")
  vault = world.add("vault")
  key = world.add("key")
  door = world.link(hall, "iron door", to: vault, needs: [:has(key)], effects: [:lacks(key)])
  climb_out = world.link(vault, "climb out", to: hall)
  slide = world.link(hall, "slide", to: vault, is_once: true)
  pin = world.pin(vault)
  world.move_to(hall)
  world.make(:has(key))
  for link in [door, climb_out] { world.follow(link) }
  expect world.collect().freed() == [key]
  for link in [slide, climb_out] { world.follow(link) }
  world.unlink(pin)
  expect world.why_kept(vault).text() == """
    "vault" would be freed.
      [iron door] at "hall" is locked for good.
        It needs "key", which an earlier collection ruled out.
      [slide] at "hall" was used up.
      [pin] was removed.

    """
  expect world.why_kept(vault).name(key) == "key"
}

test "a thing that would be freed has a cause even if it's behind no barrier" {
  var world = World.new()
  garden = world.add("garden")
  hall = world.add("hall")
  prop = world.add("prop")
  _ = world.link(garden, "go inside", to: hall)
  world.move_to(hall)
  expect world.why_kept(garden).text() == """
    "garden" would be freed.
      [go inside] at "garden" led out, and nothing leads back.

    """
  expect world.why_kept(prop).text() == """
    "prop" would be freed.
      Nothing that's left leads to this.

    """
}

test "a link that gives a key and then takes it away still keeps what the key opens" {
  var world = World.new()
  (hall, vault, key) = (world.add("hall"), world.add("vault"), world.add("key"))
  juggle = world.link(hall, "juggle", effects: [:has(key), :lacks(key)])
  door = world.link(hall, "iron door", to: vault, needs: [:has(key)])
  world.move_to(hall)
  world.follow(juggle)
  expect world.inventory().is_empty()
  expect world.follow(door) fails :locked
  expect world.collect().freed_count() == 0
  expect world.why_kept(vault).text() == """
    "vault" is kept by 2 links.
    - [juggle] at "hall" (link 0) gives "key".
    - [iron door] at "hall" (link 1) leads to "vault".

    """
}
