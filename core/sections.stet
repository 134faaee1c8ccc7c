// Frames a save as sections that each have their own checksum, so that they can be written and read
// side by side, while they're in the cache. Numbers are LEB128, and a checksum is a CRC-32 in four
// bytes with the lowest first.
//
//     the caller's prefix
//     the number of sections, and each one's size and checksum
//     the checksum of all that
//     the sections

import crc
import cursor { Cursor }
import leb128
import parallel

// The bytes aren't what a save could have held.
pub data Damaged {}

pub inline fn put_number(number: Int, put: fn([u8])) {
  var bytes = [u8(0); leb128.max_size], size = 0, rest = u64(number)
  while rest >= 0x80 {
    bytes[size] = u8(rest % 0x80) | 0x80
    rest /= 0x80
    size += 1
  }

  bytes[size] = u8(rest)
  put(bytes[..size + 1])
}

pub inline fn read_below(edit input: Cursor, limit: Int) -> Size {
  number = input.varint_size()
  if number >= limit { fail Damaged {} }
  number
}

// Calls fill with each section's number and its part of the result.
pub inline fn join(prefix: [u8], sizes: [Size], fill: pure fn(Int, edit [u8])) -> List<u8> {
  var bounds: List<Int> = [header(prefix, sizes, List.filled(sizes.size, 0)).size]
  for n, size in sizes { bounds.push(bounds[n] + size) }

  var saved = List.filled(bounds[sizes.size], u8(0))
  checksums = parallel.map_parts(edit saved, bounds, (n, edit section) => {
    fill(n, edit section)
    crc.crc32(0, section)
  })

  saved[..bounds[0]].copy_from(header(prefix, sizes, checksums))
  saved
}

fn header(prefix: [u8], sizes: [Size], checksums: [u32]) -> List<u8> {
  var out = copy prefix
  leb128.put(edit out, u64(sizes.size))
  for n, size in sizes {
    leb128.put(edit out, u64(size))
    out.put_le32(checksums[n])
  }

  out.put_le32(crc.crc32(0, out))
  out
}

pub type Section { bytes: [u8], checksum: u32 }

pub fn split(saved: [u8], prefix_size: Size) -> List<Section> {
  claim never panics

  var input = cursor.new(saved), entries = List<(Size, u32)>()
  _ = input.bytes(prefix_size)
  for _ in 0..input.varint_size() { entries.push((input.varint_size(), input.le32())) }
  expected = crc.crc32(0, saved[..input.position()])
  if input.le32() != expected { fail Damaged {} }

  var sections = List<Section>()
  for (size, checksum) in entries {
    sections.push(Section { bytes: input.bytes(size), checksum })
  }

  if not input.is_at_end() { fail Damaged {} }
  sections
}

// This is the only way to a section's bytes, so none is accepted without being checked. The
// checksum comes last, since reading has then brought the bytes into the cache.
pub inline fn Section.read<T: Owned, E>(self, parse: fn(edit Cursor) -> T fails E) -> T {
  var input = cursor.new(@bytes)
  parsed = parse(edit input)
  if not input.is_at_end() or crc.crc32(0, @bytes) != @checksum { fail Damaged {} }
  parsed
}
