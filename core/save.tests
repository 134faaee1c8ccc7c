import ./explain { Remains }
import ./mark
import ./report
import ./sweep

// Written out by hand, so that a change to the format can't go unnoticed.
fn sample_body() -> List<u8> {
  concat([
    "LEFT",
    [1, 9, 6, 3, 3, 1],
    [0, 0, 6],
    "player",
    [0],
    [2, 0, 4],
    "hall",
    [2, 7, 8],
    [0, 3, 3],
    "key",
    [0],
    [1, 4, 1, 0, 4],
    "door",
    [0, 0],
    [0, 3, 1, 2, 4],
    "peer",
    [1, 5, 2, 2, 3],
    [2, 12, 0, 1, 0, 0, 0],
  ])
}

fn with_checksum(body: [u8]) -> List<u8> {
  var saved = copy body
  saved.put_le32(crc.crc32(0, body))
  saved
}

test "a save of version 1 is read, and written back as it was" {
  saved = with_checksum(sample_body())
  heap = decode(saved)
  expect heap.things.roster.ids_at([0, 1, 2]) == [Id(0), Id(3), Id(4)]
    and heap.next_id == Id(9)
    and heap.here == 1
  page = heap.links.pages[0]
  expect List.filled_by(heap.links.size, n => page.ids.at(n)) == [1, 2, 5]
  expect heap.next_link_id == LinkId(6) and page.label(1) == "peer"
  expect heap.things.roster.name(Id(3)) == "hall" and heap.things.data_of(Id(3)) is some([7, 8])
  expect heap.held.list() == [2] and heap.settled.list() == [2]
  expect page.flags == [
    links.sealed_flag,
    links.once_flag | links.hidden_flag | links.moves_flag,
    links.removed_flag | links.moves_flag,
  ]

  expect page.from.at(1) == 1 and page.to.at(1) == 2
  expect page.needs.of(1) == [Term.about(2, true)]
  expect page.effects.of(1) == [Term.about(1, false), Term.about(1, true)]
  expect encode(heap) == saved
}

test "a save that's cut short, made longer or has a flipped bit is refused" {
  saved = with_checksum(sample_body())
  for size in 0..4 { expect decode(saved[..size]) fails :not_a_save }
  for size in 4..saved.size { expect decode(saved[..size]) fails :damaged }
  expect decode(saved + [0]) fails :damaged
  expect decode(with_checksum(sample_body() + [0])) fails :damaged
  for at in 0..saved.size {
    for bit in 0..8 {
      var flipped = copy saved
      flipped[at] ^= 1 << bit
      expected: LoadError = match at {
        0..=3 => :not_a_save
        4 => :unknown_version(flipped[4])
        else => :damaged
      }

      _ = decode(flipped) catch e {
        expect e == expected
        continue
      }

      panic("bit {bit} of byte {at} was flipped, and the save was accepted")
    }
  }
}

test "a forged save with a good checksum is refused, or is a heap that can be collected" {
  body = sample_body()
  for at in 5..body.size {
    for byte in 0..256 {
      var forged = copy body
      forged[at] = u8(byte)
      var heap = decode(with_checksum(forged)) catch :damaged { continue }
      marks = mark.mark(heap)
      (roster, held) = (copy heap.things.roster, copy heap.held)
      pages = sweep.sweep(edit heap, marks)
      expect encode(decode(encode(heap))) == encode(heap)
      expect report.new(Remains { roster, held, marks, pages }).text().starts_with("Freed")
    }
  }
}

test "a count that's far more than the save holds is refused" {
  var forged = concat(["LEFT", [1, 1, 0]])
  leb128.put(edit forged, 1 << 40)
  expect decode(with_checksum(forged + [0, 0, 0, 0, 0, 0])) fails :damaged
}
