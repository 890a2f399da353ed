// Numbers the names in a module, so that they can be stored and compared as integers.

pub type NameId = u32

// A name of up to 16 bytes is its own key, padded with zeros. A longer one's key has the id of a
// prefix, and the 1 to 8 bytes that follow it. Names are ASCII, so the top bit tells the two apart.
data Key { head: u64, tail: u64 }

const extends_prefix = u64(1) << 63
const vacant: NameId = u32.max_value()

// A hash table. A module's author doesn't know the seed, and so can't choose names that collide.
pub type Names { seed: u64, keys: List<Key>, slots: List<NameId> }

pub fn Names.new(seed: u64) -> Names { Names { seed, keys: [], slots: List.filled(64, vacant) } }

// Every id is less than this.
pub fn Names.count(self) -> Size { @keys.size }

// Returns the id of the name in `bytes[start..end]`. It reads up to 16 bytes past the name.
pub inline fn Names.add(edit self, bytes: [u8], start: Int, end: Int) -> NameId {
  head = first_bytes(bytes.load_le64(start), end - start)
  var id = @add_key(Key { head, tail: first_bytes(bytes.load_le64(start + 8), end - start - 8) })
  if end - start > 16 { id = @extend(id, bytes, start + 16, end) }
  id
}

fn Names.extend(edit self, prefix: NameId, bytes: [u8], start: Int, end: Int) -> NameId {
  var id = prefix
  for at in start..end by 8 {
    tail = first_bytes(bytes.load_le64(at), end - at)
    id = @add_key(Key { head: extends_prefix | id, tail })
  }

  id
}

pub fn Names.add_text(edit self, name: [u8]) -> NameId {
  @add(concat([name, [u8(0); 16]]), 0, name.size)
}

// Adds all of another table's names, and returns the id that each has in this one.
pub fn Names.merge(edit self, other: Names) -> List<NameId> {
  var ids = List<NameId>.filled(other.keys.size, 0)
  for index, key in other.keys {
    // A large table isn't in the cache, so fetch the slots, and then the keys, ahead of their turn.
    if other.keys.get(index + 16) is some(later) { @slots.prefetch(@home(later)) }
    if other.keys.get(index + 8) is some(soon) { @keys.prefetch(@slots[@home(soon)]) }
    head = if key.prefix() is some(prefix) { extends_prefix | ids[prefix] } else { key.head }
    ids[index] = @add_key(Key { ..key, head })
  }

  ids
}

pub fn Names.text(self, id: NameId) -> Text {
  var words = List<u64>(), key = @keys[id]
  while key.prefix() is some(prefix) {
    words.push(key.tail)
    key = @keys[prefix]
  }

  var bytes = concat([key.head.le_bytes(), key.tail.le_bytes()])
  for word in reverse words { bytes.put_le64(word) }
  bytes.truncate(bytes.find_or_end(0))
  bytes.into_text() else panic("names are ASCII")
}

fn Key.prefix(self) -> NameId? {
  if @head >= extends_prefix { NameId(@head - extends_prefix) } else { none }
}

const byte_masks: List<u64> = List.filled_by(9, count => {
  if count == 8 { u64.max_value() } else { (u64(1) << (8 * count)) - 1 }
})

// Keeps the first `count` bytes of a little-endian word: none if that's negative, and at most all.
pub inline fn first_bytes(word: u64, count: Int) -> u64 { word & byte_masks[count.clamp(0, 8)] }

inline fn Names.home(self, key: Key) -> Int {
  left = key.head ^ @seed ^ 0x9e37_79b9_7f4a_7c15
  right = key.tail ^ @seed.rotate_left(29) ^ 0xd6e8_feb8_6659_fd93
  mixed = ((left *% right) ^ left.mul_high(right)) *% 0x9e37_79b9_7f4a_7c15
  Int(mixed >> 31) & (@slots.size - 1)
}

inline fn Names.add_key(edit self, key: Key) -> NameId {
  var slot = @home(key)
  loop {
    id = @slots[slot]
    if id == vacant { return @insert(slot, key) }
    known = @keys[id]
    if (known.head == key.head) & (known.tail == key.tail) { return id }
    slot = (slot + 1) & (@slots.size - 1)
  }
}

fn Names.insert(edit self, slot: Int, key: Key) -> NameId {
  id = NameId(@keys.size)
  @slots[slot] = id
  @keys.push(key)
  if @keys.size * 3 > @slots.size { @grow() }
  id
}

fn Names.grow(edit self) {
  @slots = List.filled(@slots.size * 4, vacant)
  for id, key in @keys {
    var slot = @home(key)
    while @slots[slot] != vacant { slot = (slot + 1) & (@slots.size - 1) }
    @slots[slot] = NameId(id)
  }
}
