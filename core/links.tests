import ./term { Term }

// Link n has the id 3n, and all else about it follows from n.
fn sample(start: Int, end: Int) -> Links {
  var links = Links {}
  for n in start..end {
    _ = links.push(
      LinkId(3 * n),
      0,
      u32(n),
      u32(n + 1),
      label_for(n),
      (edit needs, edit effects) => {
        for need in terms_for(n) { needs.push(need) }
        for effect in terms_for(n + 1) { effects.push(effect) }
      },
    )
  }

  links
}

fn label_for(n: Int) -> Text {
  if n % 2 == 0 { "north" } else { "say line {n % 700}" }
}

fn terms_for(n: Int) -> List<Term> { List.filled_by(n % 3, k => Term.about(u32(n), k == 0)) }

test "links keep all that they were given, as pages fill up and as they're joined" {
  count = 2 * page_size + 100
  links = if each(false, true) {
    sample(0, count)
  } else {
    Links.of(
      sample(0, 5000).pages + [LinkPage {}] + sample(5000, 6000).pages + sample(6000, count).pages
    )
  }

  expect links.size == count and links.pages.size == 3
  expect links.term_count == links.pages.sum(page => page.term_count())
  for n in 0..count {
    expect links.place_of(LinkId(3 * n + 1)) is none
    Place { page: number, index } = links.place_of(LinkId(3 * n)) else panic("it was added")
    page = links.pages[number]
    expect page.from.at(index) == n and page.to.at(index) == n + 1
    expect page.label(index) == label_for(n)
    expect page.needs.of(index) == terms_for(n) and page.effects.of(index) == terms_for(n + 1)
  }
}

test "removing needs leaves the other links alone, on a packed page or one that's being filled" {
  count = page_size + 100
  var links = sample(0, count)
  edited = [1, 2, 2000, page_size - 1, page_size, page_size + 1, count - 1]
  for n in edited {
    place = links.place_of(LinkId(3 * n)) else panic("it was added")
    links.remove_need(place, Term.about(u32(n), true))
  }

  if each(false, true) { links = Links.of(links.pages.take()) }
  expect links.term_count == links.pages.sum(page => page.term_count())
  for n in 0..count {
    (page, index) = (links.pages[n / page_size], n % page_size)
    expect page.needs.of(index)
      == terms_for(n).filter(need => not (edited.has(n) and need.is_held()))
    expect page.effects.of(index) == terms_for(n + 1)
  }
}

test "a label that's used again and again is stored once" {
  var links = Links {}
  for n in 0..100 {
    _ = links.push(LinkId(n), 0, 0, 0, "north", (edit _, edit _) => {})
  }

  expect links.pages[0].labels.size() == 1
}

// Only a forged save has such a page. Its two long labels take turns, and have the same hash.
test "joining a page doesn't multiply its labels" {
  var forged = LinkPage {}
  for middle in ["a", "b"] {
    forged.labels.push("the same start {middle.repeat(5000)} and the same end")
  }

  for n in 0..u32(4000) { forged.push(100 + n, 0, 0, 0, n % 2) }

  joined = Links.of(sample(0, 1).pages + [forged]).pages[0]
  expect joined.labels.size() == 3
  expect joined.label(3999) == forged.label(0) and joined.label(4000) == forged.label(1)
}
