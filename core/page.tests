test "a page finds each of its ids, and no other" (first: u8, gaps: List<u8>) {
  var ids = PageIds.new(), plain = List<u32>(), next = u32(first)
  for gap in gaps {
    if gap % 3 == 0 { next += gap / 16 }
    ids.push(next)
    plain.push(next)
    next += 1
  }

  expect ids.list() == plain and List.filled_by(ids.size, index => ids.at(index)) == plain
  for id in 0..next + 2 {
    expect ids.find(id) == plain.find(id)
    expect page_of(plain, id) == (plain.find_last_where(other => other <= id) else 0)
  }
}

test "a guess at an id's page is right, or is put right" (gaps: List<u16>, id: u16) {
  var firsts: List<u32> = [5]
  for n, gap in gaps {
    firsts.push(firsts[n] + if gap % 2 == 0 { page_size } else { gap })
  }

  for wanted in firsts + firsts.map(first => first - 1) + [u32(id)] {
    expect page_of_id(firsts, wanted) == page_of(firsts, wanted)
  }
}
