import crc
import leb128
import ./column { Column }
import ./page { PageIds }
import ./links { Place }
import ./mark
import ./report
import ./seals { Seal }
import ./sweep
import ./play
import ./term { Term }

// The samples are written out by hand, so that a change to a format can't go unnoticed. This is a
// save of version 1, less its checksum.
fn sample_body() -> List<u8> {
  concat([
    "LEFT",
    [1, 9, 6, 3, 3, 1],
    [0, 0, 6],
    "player",
    [0],
    [2, 0, 4],
    "hall",
    [2, 7, 8],
    [0, 3, 3],
    "key",
    [0],
    [1, 4, 1, 0, 4],
    "door",
    [0, 0],
    [0, 3, 1, 2, 4],
    "peer",
    [1, 5, 2, 2, 3],
    [2, 12, 0, 1, 0, 0, 0],
  ])
}

fn with_checksum(body: [u8]) -> List<u8> {
  var saved = copy body
  saved.put_le32(crc.crc32(0, body))
  saved
}

// The same world in version 2.
fn sample_sections() -> List<List<u8>> {
  state: List<u8> = [9, 6, 1, 1, 1, 2, 1, 2]
  things = concat([
    [3, 2, 1, 0, 1, 1, 0, 3],  // ids
    [49, 0, 4, 7],
    "playerhallkey",
    [0],
    [1, 0, 2, 2, 7, 8, 0],  // data
  ])

  links = concat([
    [3, 2, 1, 0, 2, 9, 0, 4],  // ids
    [1, 56, 36],               // flags
    [1, 1, 1, 0, 9, 0, 1, 0],  // from and to
    [1, 0, 1, 2, 3, 33, 0, 4, 4],
    "doorpeer",
    [0],
    [1, 0, 1, 1, 41, 0],     // needs
    [1, 0, 2, 2, 17, 0, 1],  // effects
  ])

  [state, things, links]
}

// The same in version 3, whose first section ends with the seals, or in version 4, where the late
// doors follow them.
fn sections_with(seals: [u8]) -> List<List<u8>> {
  var all = sample_sections()
  all[0].extend(seals)
  all
}

// The door was sealed because the player will never be rid of the key.
const one_seal: List<u8> = [1, 1, 12]

fn framed(all: [List<u8>], number: u8 = 2) -> List<u8> {
  var header = concat(["LEFT", [number, u8(all.size)]])
  for section in all {
    leb128.put(edit header, u64(section.size))
    header.put_le32(crc.crc32(0, section))
  }

  with_checksum(header) + all.flatten()
}

fn each_sample() -> List<u8> {
  each(
    with_checksum(sample_body()),
    framed(sample_sections()),
    framed(sections_with([0]), 3),
    framed(sections_with([0, 0]), 4),
  )
}

test "a save of any version is read, and written as version 4" {
  heap = decode(each_sample())
  expect heap.things.roster.ids_at([0, 1, 2]) == [Id(0), Id(3), Id(4)]
    and heap.next_id == Id(9)
    and heap.here == 1
  page = heap.links.pages[0]
  expect List.filled_by(heap.links.size, n => page.ids.at(n)) == [1, 2, 5]
  expect heap.next_link_id == LinkId(6) and page.label(1) == "peer"
  expect heap.things.roster.name(Id(3)) == "hall" and heap.things.data_of(Id(3)) is some([7, 8])
  expect heap.held.list() == [2] and heap.ruled_out.for_good.list() == [2]
  expect page.flags == [
    links.sealed_flag,
    links.once_flag | links.hidden_flag | links.moves_flag,
    links.removed_flag | links.moves_flag,
  ]

  expect page.from.at(1) == 1 and page.to.at(1) == 2
  expect page.needs.of(1) == [Term.about(2, true)]
  expect page.effects.of(1) == [Term.about(1, false), Term.about(1, true)]
  expect encode(heap) == framed(sections_with([0, 0]), 4)
}

test "a seal is read and written as it's laid out" {
  saved = framed(sections_with(one_seal + [0]), 4)
  heap = decode(each(saved, framed(sections_with(one_seal), 3)))
  expect heap.seals.of_door(LinkId(1))?.need == :lacks(Id(4))
  expect heap.ruled_out.has_by_door(heap.held, Term.about(2, false))
  expect encode(heap) == saved
}

// The link that's called "peer" is made a stub that leads to the key, and gives the hall.
fn sections_with_a_stub(seals: [u8]) -> List<List<u8>> {
  var all = sections_with(seals)
  all[2][9] |= links.sealed_flag
  needs_at = all[2].size - 13
  all[2] = concat([all[2][..needs_at], [0], [1, 0, 1, 1, 25, 0]])
  all
}

// Both doors were sealed for want of a freed key, and the second came too late.
const two_seals: List<u8> = concat([[2, 1, 4, 0, 8, 4], "coin"])

test "a freed key's name and a stub that leads somewhere are read and written as they're laid out" {
  saved = framed(sections_with_a_stub(two_seals + [0]), 4)
  heap = decode(each(saved, framed(sections_with_a_stub(two_seals), 3)))
  expect heap.seals.of_door(LinkId(1)) == Seal { door: LinkId(1), need: :has(Id(1)) }
  expect heap.seals.of_door(LinkId(2))
    == Seal { door: LinkId(2), need: :has(Id(2)), kind: :was_late }
  expect heap.seals.name(Id(1)) == "coin" and heap.seals.name(Id(2)) is none
  expect encode(heap) == saved
}

test "a seal without its key's name is read as a dead end if its door leads nowhere" {
  saved = framed(sections_with([1, 1, 5, 0]), 4)
  heap = decode(saved)
  expect heap.seals.all == [Seal { door: LinkId(1), need: :has(Id(1)), kind: :dead_end }]
  expect encode(heap) == saved
}

test "a stub that leads somewhere is refused unless it has a seal" {
  expect decode(framed(sections_with_a_stub(one_seal), 3)) fails :damaged
  expect decode(framed(sections_with_a_stub([]), 2)) fails :damaged
}

test "a seal that isn't true of the world is refused" {
  seals: List<u8> = each(
    [1, 0, 12],          // There's no such link.
    [1, 2, 12],          // The link isn't sealed.
    [1, 1, 29],          // There was never such a thing.
    [1, 1, 13],          // The player does have the key.
    [1, 1, 10],          // A link gives the hall.
    [1, 1, 2],           // The door came too late for the player, who wasn't freed.
    [1, 1, 3, 0],        // The player does lack a freed thing.
    [1, 1, 4],           // A freed key has no name.
    [1, 1, 4, 1, 0xff],  // Its name isn't text.
  )

  expect decode(framed(sections_with(seals), 3)) fails :damaged
}

// The link that's called "peer" is made late.
fn sections_with_a_late_door(ending: [u8]) -> List<List<u8>> {
  var all = sections_with(ending)
  all[2][9] |= links.late_flag
  all
}

// There are no seals, and that link needs two freed keys.
const one_late_door: List<u8> = [0, 1, 2, 2, 7, 1]

test "a late door is read and written as it's laid out" {
  saved = framed(sections_with_a_late_door(one_late_door), 4)
  heap = decode(saved)
  expect heap.late_doors.keys[LinkId(2)] == [Id(7), Id(1)]
    and heap.links.pages[0].needs.of(1).size == 1
  expect encode(heap) == saved
}

test "a late door that isn't true of the world is refused" {
  ending: List<u8> = each(
    [0, 0],                  // It isn't listed.
    [0, 1, 2, 0],            // It has no key.
    [0, 1, 2, 1, 4],         // Its key wasn't freed.
    [0, 1, 2, 1, 9],         // There was never such a thing.
    [0, 1, 3, 1, 7],         // There's no such link.
    [0, 1, 5, 1, 7],         // Another link is listed in its place.
    [1, 1, 10, 1, 2, 1, 7],  // It would give the hall, which is ruled out.
  )

  expect decode(framed(sections_with_a_late_door(ending), 4)) fails :damaged
}

test "a late door is refused if it's listed twice, is sealed too, or is in an older save" {
  var twice = sections_with_a_late_door([0, 2, 2, 1, 7, 2, 1, 7])
  twice[2][10] |= links.late_flag
  var sealed = sections_with([0, 1, 1, 1, 7])
  sealed[2][8] |= links.late_flag
  older = sections_with_a_late_door([0])
  expect decode(each(framed(twice, 4), framed(sealed, 4), framed(older, 3))) fails :damaged
}

test "a save that's cut short, made longer or has a flipped bit is refused" {
  saved = each_sample()
  for size in 0..4 { expect decode(saved[..size]) fails :not_a_save }
  for size in 4..saved.size { expect decode(saved[..size]) fails :damaged }
  expect decode(saved + [0]) fails :damaged
  expect decode(with_checksum(sample_body() + [0])) fails :damaged
  for at in 0..saved.size {
    for bit in 0..8 {
      var flipped = copy saved
      flipped[at] ^= 1 << bit
      expected: LoadError = match at {
        0..=3 => :not_a_save
        4 if flipped[4] is not 1..=4 => :unknown_version(flipped[4])
        else => :damaged
      }

      _ = decode(flipped) catch e {
        expect e == expected
        continue
      }

      panic("bit {bit} of byte {at} was flipped, and the save was accepted")
    }
  }
}

test "a forged save of version 1 is refused, or is a heap that can be collected" {
  body = sample_body()
  for at in 5..body.size {
    for byte in 0..256 {
      var forged = copy body
      forged[at] = u8(byte)
      expect_harmless(with_checksum(forged))
    }
  }
}

test "a forged save of version 2, 3 or 4 is refused, or is a heap that can be collected" {
  var (forged, found) = each(
    (sample_sections(), u8(2)),
    (sections_with(one_seal), u8(3)),
    (sections_with_a_stub(two_seals), u8(3)),
    (sections_with_a_late_door(one_late_door), u8(4)),
  )
  number = each(0..forged.size)
  for at, original in copy forged[number] {
    for byte in 0..256 {
      forged[number][at] = u8(byte)
      expect_harmless(framed(forged, found))
    }

    forged[number][at] = original
  }
}

fn expect_harmless(forged: [u8]) {
  var heap = decode(forged) catch :damaged { return }
  for number, page in copy heap.links.pages {
    for index in 0..page.size() {
      _ = page.label(index)
      play.follow(edit heap, Place { page: u32(number), index: u16(index) }) catch _ {}
      for place in play.offered(heap) {
        _ = play.is_open(heap.held, heap.links.pages[place.page], place.index)
      }
    }
  }

  marks = mark.mark(heap)
  roster = heap.things.roster
  for id in roster.ids_at(List.filled_by(roster.size, slot => Size(slot))) {
    expect roster.name(id) is not none and heap.things.data_of(id) is not none
  }

  remains = sweep.sweep(edit heap, marks)
  expect encode(decode(encode(heap))) == encode(heap)
  expect report.new(remains).text().starts_with("Freed")
}

test "sections that are missing, repeated, out of order or too long are refused" {
  [state, things, links] = sample_sections() else panic("there are three")
  two_pages_of_things: List<u8> = [9, 6, 2, 1, 1, 2, 1, 2]
  forged: List<List<u8>> = each(
    [],
    [state],
    [state, links, things],
    [state, things, links, links],
    [two_pages_of_things, things, things, links],
    [state + [0], things, links],
    [state, things + [0], links],
    [state, things, links + [0]],
  )

  expect decode(framed(forged)) fails :damaged
}

test "a name that ends inside a character is refused" {
  var forged = sample_sections()
  at = forged[1].find_bytes("rh") else panic("\"hall\" follows \"player\"")
  forged[1][at..at + 2].copy_from("é")
  expect decode(framed(forged)) fails :damaged
}

test "a count that's far more than the save holds is refused" {
  var forged = concat(["LEFT", [1, 1, 0]])
  leb128.put(edit forged, 1 << 40)
  expect decode(with_checksum(forged + [0, 0, 0, 0, 0, 0])) fails :damaged

  // The last link has a billion effects, which are all the same, and so would take no bytes.
  var all = sample_sections()
  all[2].truncate(all[2].size - 7)
  all[2].extend([4, 0, 0, 0, 0, 0, 0, 0, 0, 0, 0, 0, 0x40, 16])
  expect decode(framed(all)) fails :damaged
}

test "numbers that would pass the end of their type are refused" {
  // A column whose offset of 1 is added to the highest number.
  var column = List<u8>()
  leb128.put(edit column, 8 * u64(u32.max_value()) + 1)
  column.push(1)
  var input = cursor.new(column)
  expect Column.read(edit input, 1) fails Damaged {}

  // A run of two ids that starts at the highest.
  var ids: List<u8> = [2, 1, 0]
  leb128.put(edit ids, 8 * u64(u32.max_value()))
  input = cursor.new(ids)
  expect PageIds.read(edit input) fails Damaged {}

  // A save of version 1 whose next id is 2^32.
  expect decode(with_checksum(concat([
    "LEFT",
    [1, 0x80, 0x80, 0x80, 0x80, 0x10],
    sample_body()[6..],
  ]))) fails :damaged

  // One that says that it has 2^33 things, and that the player is at slot 2^32.
  expect decode(with_checksum(concat([
    "LEFT",
    [1, 9, 6, 0x80, 0x80, 0x80, 0x80, 0x20, 3, 0x80, 0x80, 0x80, 0x80, 0x10],
    sample_body()[10..],
  ]))) fails :damaged
}

test "in version 2, a sealed link that still leads somewhere or has terms is refused" {
  var forged = sample_sections()
  (link, flags) =
    each((2, links.sealed_flag | links.moves_flag), (2, links.sealed_flag), (1, links.sealed_flag))
  forged[2][8 + link] = flags
  expect decode(framed(forged)) fails :damaged
}
