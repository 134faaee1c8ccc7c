// Lets a page's links share their labels, since a game uses a few of them again and again.

import ./strings { Strings }

// Remembers where some of a page's labels are. One that it has forgotten is just stored again.
pub type LabelCache { by_hash: [u16; 256] = [0; 256] }

pub fn LabelCache.new() -> LabelCache { LabelCache {} }

inline fn hash(label: [u8]) -> u8 {
  ends = if label.size >= 8 {
    label.load_le64(0) ^ label.load_le64(label.size - 8).rotate_left(29)
  } else {
    label.load_le64_padded()
  }

  u8((ends *% 0x9e37_79b9_7f4a_7c15) >> 56)
}

fn LabelCache.remember(edit self, label: [u8], number: Int) { @by_hash[hash(label)] = u16(number) }

// Returns the label's number, and adds the label unless it's remembered.
pub inline fn LabelCache.find_or_add(edit self, label: [u8], edit labels: Strings) -> u32 {
  claim (old labels).items().is_prefix_of(labels.items()) and labels.items().get(result) == label

  edit number = @by_hash[hash(label)]
  if number >= labels.size() or labels.at(number) != label {
    number = u16(labels.size())
    labels.push(label)
  }

  number
}

// Returns the new number of each label. Each is copied at most once, however many links have it.
// Otherwise a small forged save could fill the memory.
pub fn add_labels(edit labels: Strings, more: Strings) -> List<u32> {
  claim (old labels).items().is_prefix_of(labels.items()) and result.size == more.items().size
  claim every n, number in result { labels.items().get(number) == more.items()[n] }

  var known = LabelCache {}, numbers = List<u32>()
  for number in 0..labels.size() { known.remember(labels.at(number), number) }
  for n in 0..more.size() {
    invariant (old labels).items().is_prefix_of(labels.items()) and numbers.size == n

    numbers.push(known.find_or_add(more.at(n), edit labels))
  }

  numbers
}
