// Lists the links that the player is offered.

import ./heap { Heap }
import ./ids { LinkId }
import ./links { Place }
import ./play { is_offered }

// A link that the player is offered. It's open if they have all that it needs.
pub data Exit { id: LinkId, label: Text, is_open: Bool }

// Each link that's offered has an exit.
pub spec fn leaves_none_out(heap: Heap, exits: [Exit]) -> Bool {
  every place: Place {
    if is_offered(heap, place) {
      any exit in exits { is_exit_for(heap, place, exit) }
    }
  }
}

pub spec fn are_all_offered(heap: Heap, exits: [Exit]) -> Bool {
  every exit in exits {
    any place: Place { is_offered(heap, place) and is_exit_for(heap, place, exit) }
  }
}

// Returns them oldest first.
pub inline fn list(heap: Heap) -> List<Exit> {
  proved require heap.is_sound()
  claim leaves_none_out(heap, result) and are_all_offered(heap, result)
  claim result.size == play.offered(heap).size
  claim every n in 1..result.size { result[n - 1].id <= result[n].id }

  // Each thing's links come newest first.
  var places = play.offered(heap)
  places.reverse()
  prove every place: Place { places.has(place) == is_offered(heap, place) }
  var exits = places.map(place => exit_for(heap, place))
  prove every n, place in places {
    is_offered(heap, place) and is_exit_for(heap, place, exits[n])
  }

  if not exits.is_sorted_by(exit => exit.id) { exits.sort_by(exit => exit.id) }
  exits
}

inline fn exit_for(heap: Heap, place: Place) -> Exit {
  claim if heap.is_sound() and is_offered(heap, place) { is_exit_for(heap, place, result) }

  page = heap.links.pages[place.page]
  Exit {
    id: LinkId(page.ids.at(place.index)),
    label: page.label(place.index),
    is_open: play.is_open(heap.held, page, place.index),
  }
}

spec fn is_exit_for(heap: Heap, place: Place, exit: Exit) -> Bool {
  heap.links.pages.get(place.page) is some(page)
    and u32(exit.id) == page.link(place.index).id
    and exit.label.bytes == page.link(place.index).label
    and exit.is_open == play.can_open(heap.held, page, place.index)
}
