import ./core/heap { max_links }
import ./tests/helpers { reload }

test "a thing keeps its name and its data" {
  var world = World.new()
  hall = world.add("Great hall", "dusty")
  cafe = world.add("Café")
  expect world.size() == 3 and world.name(player) == "player"
  expect world.name(hall) == "Great hall" and world.data(hall) == "dusty".bytes
  expect world.name(cafe) == "Café" and world.data(cafe) == "".bytes

  world.set_data(hall, "swept")
  expect world.data(hall) == "swept".bytes
}

test "an id that the world never gave out finds nothing" {
  var world = World.new()
  expect not world.has(Id(1)) and world.name(Id(1)) is none and world.data(Id(1)) is none
  expect world.set_data(Id(1), "x") fails :unknown(Id(1))
}

test "the last id is given out once" {
  var world = World.new()
  world.heap.next_id = Id(max_things - 1)
  last = world.add("last")
  expect world.name(last) == "last"
  expect world.add("one more") fails :full
}

test "the last link id is given out once" {
  var world = World.new()
  world.heap.next_link_id = LinkId(max_links - 1)
  world.follow(world.link(player, "last"))
  expect world.link(player, "one more") fails :full
}

test "a link is refused if there's no room for its needs and effects, other than freed things" {
  var world = World.new()
  (lamp, ruin) = (world.add("lamp"), world.add("ruin"))
  world.make(:has(lamp))
  expect world.collect().freed() == [ruin]
  world.heap.links.term_count = u32.max_value() - 2
  expect world.link(player, "", needs: [:has(lamp), :has(lamp)], effects: [:has(lamp)]) fails :full
  _ = world.link(player, "", needs: [:has(lamp), :has(ruin)], effects: [:lacks(ruin), :has(lamp)])
  expect world.link(player, "", needs: [:has(lamp)]) fails :full
}

test "the last ids survive a collection and a save" {
  var world = World.new()
  world.heap.next_id = Id(max_things - 1)
  world.heap.next_link_id = LinkId(max_links - 1)
  last = world.add("last")
  way = world.link(player, "way", to: last)
  _ = world.collect()
  reload(edit world)
  world.follow(way)
  expect world.here() == last and world.name(last) == "last"
  expect world.add("one more") fails :full
  expect world.link(player, "one more") fails :full
}

fn prologue() -> World {
  var world = World.new()
  world.move_to(world.add("hall") catch _ { panic("there are ids left") }) catch _ {}
  world
}

const built_ahead = prologue()

test "a world can be built ahead of time, as a constant" {
  var world = copy built_ahead
  expect world.collect().kept_count() == 2 and world.name(world.here()) == "hall"
}
