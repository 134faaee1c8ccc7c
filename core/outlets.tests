import random
import ./ids { LinkId }

test "a thing's links are found, whether its zone is indexed before or after they're added" {
  is_in_order = each(true, false)
  thing_count = 6 * zone_size
  var rng = random.new(1), links = Links {}, plain = List.filled(thing_count, List<Place>())
  var outlets = Outlets.new(links, [0], BitSet.new())
  for n in 0..20_000 {
    from = u32(if is_in_order { n } else { rng.below(thing_count) })
    flags = if n % 7 == 0 { hidden_flag } else { 0 }
    place = links.push(LinkId(n), flags, from, from, "", (edit _, edit _) => {})
    outlets.add(from, place, flags != 0, BitSet.new(), proof_only(links), proof_only(links))
    if flags == 0 { plain[from].insert(0, place) }

    if n == 10_000 { outlets.cover(links, zone_size) }
  }

  for slot in 0..u32(thing_count) {
    outlets.hold(links, slot)
    var found = List<Place>()
    outlets.list_from(links, slot, edit found)
    expect found == plain[slot] and outlets.carriers.has(slot) == not found.is_empty()
    expect outlets.work <= 2 * links.size + 2 * links.pages.size
  }
}
