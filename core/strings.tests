type Change = push(u8) | set(u8, u8) | keep(u16) | append_copy | pack

// Strings of a few sizes, so that a replacement often fits, and of each side of the limit.
fn sample(n: u8) -> List<u8> {
  List.filled([0, 1, 3, 3, 3, 300, longest_shared, longest_shared + 1][n % 8], n)
}

test "strings hold what a list of lists would" (changes: List<Change>) {
  var strings = Strings.new(), plain = List<List<u8>>()
  for change in changes {
    match change {
      :push(n) => {
        strings.push(sample(n))
        plain.push(sample(n))
      }
      :set(at, n) => if not plain.is_empty() {
        strings.set(at % plain.size, sample(n))
        plain[at % plain.size] = sample(n)
      }
      :keep(bits) => {
        indexes = List.filled_by(plain.size, i => u16(i)).filter(i => (bits >> (i % 16)) & 1 == 0)
        strings.keep_only(indexes)
        plain = indexes.map(i => plain[i])
      }
      :append_copy => if plain.size < 50 {
        strings.append(copy strings)
        plain.append(copy plain)
      }
      :pack => {
        strings.pack()
        expect strings.bytes.size + strings.apart.values().sum(item => item.size)
          == plain.sum(item => item.size)
      }
    }

    expect List.filled_by(strings.size(), i => copy strings.at(i)) == plain
  }
}

test "a string that's too long to share the buffer is refused there" {
  (first, second) = each((longest_shared + 1, 0), (0, longest_shared + 1))
  forged = Strings {
    bytes: List.filled(longest_shared + 1, 0),
    ends: Column.of([u32(first), u32(first + second)], least_width: 1),
  }

  var saved = List<u8>()
  forged.write(bytes => saved.extend(bytes))
  var input = cursor.new(saved)
  expect Strings.read(edit input, 2, is_text: false) fails Damaged {}
}
