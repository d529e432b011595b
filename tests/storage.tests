// Catalogs in a fake storage, which counts their reads and can damage them.

import mergedlists { Catalog }

pub port Storage {
  size_of(name: Str, full_size: Size) -> Size
  can_read(name: Str, index: Size) -> Bool
}

pub shared type FakeStorage {
  pub reads: Int = 0,
  pub fails_at_read: Int? = none,
  // The files that have been asked for a size or a key.
  pub touched: Set<Text> = Set(),
  // These files give their sizes, but no keys.
  pub unreadable: List<Text> = [],
  // These can't even give their sizes.
  pub unplugged: List<Text> = [],
  // How many titles are left in each file that has been cut short.
  pub cut_to: Map<Text, Size> = Map(),
}

pub FakeStorage is Storage {
  fn size_of(edit self, name: Str, full_size: Size) -> Size {
    @touched.add(name)
    if @unplugged.has(name) { panic("an unplugged file is asked for its size") }
    min(@cut_to.get(name) else full_size, full_size)
  }

  fn can_read(edit self, name: Str, index: Size) -> Bool {
    @touched.add(name)
    @reads += 1
    is_lost = @cut_to.get(name) is some(size) and index >= size
    not (is_lost or @unreadable.has(name) or @unplugged.has(name) or @fails_at_read == @reads)
  }
}

with Storage = FakeStorage {}

pub data Unreadable {}

// A file in the storage. Its name goes with its contents, whichever catalog they're given to.
pub data Stored<C: Catalog> { name: Text, contents: C }

pub Stored<C: Catalog> is Catalog {
  fn title_count(self) -> Size { Storage.size_of(@name, @contents.title_count()) }

  fn key_at(self, index: Size) -> C.Key fails Unreadable {
    if index >= @contents.title_count() { panic("a read past the catalog's end") }
    if not Storage.can_read(@name, index) { fail Unreadable {} }
    @contents.key_at(index) catch _ { panic("only the storage fails") }
  }
}

// Puts each catalog in a file that's named for its number.
pub fn stored<C: Catalog + Copy>(catalogs: [C]) -> List<Stored<C>> {
  List.filled_by(catalogs.size, number => Stored { name: "{number}", contents: catalogs[number] })
}

// A file that says it's in memory, and so gets landmarks and longer merges.
pub data Resident<C: Catalog> { file: Stored<C> }

pub Resident<C: Catalog> is Catalog {
  is_in_memory = true
  fn title_count(self) -> Size { @file.title_count() }
  fn key_at(self, index: Size) -> C.Key fails Unreadable { @file.key_at(index) }
}

pub fn resident<C: Catalog + Copy>(catalogs: [C]) -> List<Resident<C>> {
  stored(catalogs).map(file => Resident { file })
}

// Its keys are worked out, so it can be of any size. They rise by `gap` after each `run` of ties.
pub data Series { size: Size, first: Int = 0, gap: Int = 1, run: Int = 1 }

pub Series is Catalog {
  fn title_count(self) -> Size { @size }
  fn key_at(self, index: Size) -> Int { @first + index / @run * @gap }
}

// Makes a call with its first read failing, then with its second, and so on until it succeeds.
pub fn fail_each_read<E>(call_succeeds: fn() -> Bool fails E) fails E {
  for nth in 1..1000 {
    failing_read = Storage.reads + nth
    Storage.fails_at_read = failing_read
    if not call_succeeds() { continue }

    // It succeeded, so it mustn't have got as far as the read that fails.
    expect nth > 1 and Storage.reads < failing_read
    return
  }

  panic("the call never succeeded")
}
