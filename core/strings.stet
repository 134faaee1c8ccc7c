// A list of texts that share one buffer, so that a million names take two allocations.

pub type Strings { text: Text = "", ends: List<Size> = [] }

pub fn Strings.new() -> Strings { Strings {} }

pub fn Strings.push(edit self, item: Str) {
  @text.add(item)
  @ends.push(@text.size)
}

pub fn Strings.at(self, index: Int) -> Str {
  start = if index == 0 { 0 } else { @ends[index - 1] }
  @text[start..@ends[index]]
}
