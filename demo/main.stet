// Plays a short story twice with the same moves, once with a collection at each chapter's end and
// once with none.

import leftbehind { World }

// The labels of the exits that the player tries in each chapter.
const walkthrough: List<List<Text>> = [
  ["walk to the mill", "take the coin", "walk back", "cross the bridge", "burn the bridge"],
  ["cross back", "open the crypt", "hail the ferryman", "pay the fare"],
  ["climb the lighthouse", "light the lamp"],
]

fn build_story() -> World {
  var world = World.new()
  village = world.add("village", "Smoke rises from a dozen chimneys.")
  mill = world.add("mill", "The wheel turns, and something glints in the flour.")
  coin = world.add("silver coin")
  burned = world.add("the bridge is burned")
  bank = world.add("far bank", "Reeds, a crypt and a landing stage.")
  crypt = world.add("crypt", "A key lies on the tomb.")
  key = world.add("bone key")
  ferryman = world.add("ferryman", "He holds out a hand.")
  island = world.add("island", "The ferry slips back into the fog.")
  lighthouse = world.add("lighthouse", "The lamp room smells of oil.")
  lit = world.add("the lamp is lit")
  epilogue = world.add("epilogue", "Far out, a ship turns for home.")

  _ = world.link(village, "walk to the mill", to: mill)
  _ = world.link(mill, "take the coin", effects: [:has(coin)], is_once: true)
  _ = world.link(mill, "walk back", to: village)
  _ = world.link(village, "cross the bridge", to: bank, needs: [:lacks(burned)])
  _ = world.link(bank, "cross back", to: village, needs: [:lacks(burned)])
  _ = world.link(bank, "burn the bridge", effects: [:has(burned)], is_once: true)

  // The author's mistake, which the first collection points out.
  _ = world.link(bank, "open the crypt", to: crypt, needs: [:has(key)])
  _ = world.link(crypt, "take the key", effects: [:has(key)], is_once: true)

  _ = world.link(bank, "hail the ferryman", to: ferryman)
  _ = world.link(ferryman, "say goodbye", to: bank)
  _ = world.link(ferryman, "pay the fare", to: island, needs: [:has(coin)], effects: [:lacks(coin)])
  _ = world.link(island, "climb the lighthouse", to: lighthouse)
  _ = world.link(lighthouse, "light the lamp", effects: [:has(lit)], is_once: true)

  // No exit leads to the epilogue. The game's own code will go there, so it has to say so.
  _ = world.pin(epilogue)
  world.move_to(village)
  world
}

// Returns what the player sees.
fn play(edit world: World, moves: [Text]) -> Text {
  var seen = ""
  for move in moves {
    exit = world.exits().first_where(exit => exit.label == move) else panic("no exit for {move}")
    before = world.here()
    world.follow(exit.id) catch refusal {
      seen.add("> {move}: {refusal}.\n")
      continue
    }

    scene = world.data(world.here()) else panic("the player's place is never freed")
    seen.add("> {move}: {if world.here() == before { "Done." } else { scene.utf8_lossy() }}\n")
  }

  seen
}

fn main() {
  var world = build_story(), uncollected = build_story()
  for number, moves in walkthrough {
    seen = play(edit world, moves)
    if seen != play(edit uncollected, moves) { panic("the player noticed a collection") }

    report = world.collect()
    saved = world.save()
    Console.print("Chapter {number + 1}\n{seen}\n{report.text()}")
    Console.print("The save is {saved.size} bytes, instead of {uncollected.save().size}.\n")
    world = World.load(saved)
  }
}
