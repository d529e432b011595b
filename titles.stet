// A catalog of text, packed into one block.

import ./catalog { Catalog }

// These distances are only for prefetching, so they affect speed and never an answer.
const cache_line = 64

// Titles often share their opening words, so a comparison may read about this far into one, which
// can be in the next cache line.
const compared_bytes = 24

// This many starts fill half a cache line, so the next line is asked for before a merge needs it.
const starts_ahead = 8

// It takes 4 bytes more than its text for each title, and holds up to 4 GiB of text.
pub type Titles {
  text: Text,
  // Where each title starts, and then where the last one ends.
  starts: List<u32>,
}
  claim @starts.last() is some(end) and end == @text.size
  claim every i in 1..@starts.size { @starts[i - 1] <= @starts[i] <= @text.size }

// The bytes of each title.
pub spec fn Titles.all(self) -> [[u8]] {
  range_list(0, @starts.size - 1).map(index => @text.bytes[@starts[index]..@starts[index + 1]])
}

pub fn Titles.new() -> Titles {
  claim result.all().is_empty()

  Titles { text: "", starts: [0] }
}

// Keeps the titles in the order that they're given.
pub fn Titles.of(titles: [Text]) -> Titles {
  claim result.all().size == titles.size
  claim every index, title in titles { result.all()[index] == title.bytes }

  var packed = Titles.with_room(titles.size, titles.sum(title => title.size))
  for title in titles { packed.push(title) }
  packed
}

fn Titles.with_room(count: Size, text_size: Size) -> Titles {
  var titles = Titles.new()
  titles.text.reserve(text_size)
  titles.starts.reserve_exact(count)
  titles
}

// Adds a title at the end.
pub fn Titles.push(edit self, title: Str) {
  require @text_size() + title.size <= u32.max_value()
  claim @all().size == (old self).all().size + 1 and @all()[(old self).all().size] == title.bytes
  claim every index, earlier in (old self).all() { @all()[index] == earlier }

  @text.add(title)
  @starts.push(u32(@text.size))
}

pub fn Titles.size(self) -> Size { @starts.size - 1 }

// The bytes in all the titles.
pub fn Titles.text_size(self) -> Size { @text.size }

pub fn Titles.at(self, index: Size) -> Str {
  require index < @size()
  claim result.bytes == @all()[index]

  @text[@starts[index]..@starts[index + 1]]
}

// Returns the same titles in the order of their bytes, which is the order that a grid needs.
pub fn Titles.sorted(self) -> Titles {
  var titles = List.filled_by(@size(), index => @at(index))
  titles.sort()
  var sorted = Titles.with_room(titles.size, @text.size)
  for title in titles { sorted.push(title) }
  sorted
}

pub Titles is Catalog {
  is_in_memory = true
  spec fn keys(self) -> [[u8]]? { @all() }
  fn title_count(self) -> Size { @size() }

  // A Str would have both its ends checked for a split character, which can be a cache miss.
  fn key_at(self, index: Size) -> [u8] { @text.bytes[@starts[index]..@starts[index + 1]] }
  fn is_key_less(key: [u8], other: [u8]) -> Bool { key.less(other) }
  fn prefetch_key(self, index: Int) { @starts.prefetch(index) }

  fn prefetch_text(self, index: Int) {
    if @starts.get(index) is some(start) {
      @text.bytes.prefetch(start)
      @text.bytes.prefetch(Int(start) + compared_bytes)
    }
  }

  fn prefetch_following(self, index: Size, step: Int) {
    // Two cache lines hold the next few titles, which is about what a page takes from one catalog.
    start = Int(@starts[index])
    @text.bytes.prefetch(start + step * cache_line)
    @text.bytes.prefetch(start + step * 2 * cache_line)
    @starts.prefetch(index + step * starts_ahead)
  }
}
