// Numbers the names in a module, so that they can be stored and compared as integers.

pub type NameId = u32

// A name of up to 16 bytes is its own key, padded with zeros. A longer one's key has the id of a
// prefix, and the 1 to 8 bytes that follow it. Names are ASCII, so the top bit tells the two apart.
data Key { head: u64, tail: u64 }

const extends_prefix = u64(1) << 63
const vacant: NameId = u32.max_value()

// A hash table. A module's author doesn't know the seed, and so can't choose names that collide.
pub type Names { seed: u64, keys: List<Key>, slots: List<NameId> }
  claim @slots.size > 0 and every id in @slots { id == vacant or id < @keys.size }

// Every id is less than this.
pub fn Names.count(self) -> Size { @keys.size }

pub fn Names.new(seed: u64) -> Names { Names { seed, keys: [], slots: List.filled(2048, vacant) } }

// Returns the id of the name in `bytes[start..end]`. It reads up to 16 bytes past the name.
pub inline fn Names.add(edit self, bytes: [u8], start: Int, end: Int) -> NameId {
  add_keys(bytes, start, end, key => @add_key(key))
}

pub fn Names.add_text(edit self, name: [u8]) -> NameId { @add(padded(name), 0, name.size) }

fn padded(name: [u8]) -> List<u8> { concat([name, [u8(0); 16]]) }

inline fn add_keys(bytes: [u8], start: Int, end: Int, add: fn(Key) -> NameId) -> NameId {
  words = bytes[start..start + 16]
  mask = key_masks[min(end - start, 16)]
  var id = add(Key {
    head: words.load_le64(0) & mask.head & ~extends_prefix,
    tail: words.load_le64(8) & mask.tail,
  })

  var at = start + 16
  while at < end {
    id = add(Key { head: extends_prefix | id, tail: first_bytes(bytes.load_le64(at), end - at) })
    at += 8
  }

  id
}

const key_masks: List<Key> = List.filled_by(17, size => {
  Key { head: first_bytes(u64.max_value(), size), tail: first_bytes(u64.max_value(), size - 8) }
})

// The names in one piece of a module. It only spots a repeat of a recent name, which takes no
// branches, so a name may have several ids until they're merged into a `Names`.
pub type Mentions { keys: List<Key>, pub readonly count: NameId, recent: [NameId; 1024] }
  claim @count <= @keys.size
  claim every id in @recent { id < @count }
  claim every id in 0..@count { @keys[id].head < extends_prefix + @count }

// It starts with the empty name, which every slot refers to.
pub fn Mentions.new() -> Mentions {
  Mentions { keys: List.filled(256, Key { head: 0, tail: 0 }), count: 1, recent: [0; 1024] }
}

pub inline fn Mentions.add(edit self, bytes: [u8], start: Int, end: Int) -> NameId {
  require 0 <= start <= end <= bytes.size - 16, end - start < vacant - @count
  claim never panics
  claim result < @count and old @count <= @count <= old @count + max(end - start, 1)

  add_keys(bytes, start, end, key => @add_key(key))
}

inline fn Mentions.add_key(edit self, key: Key) -> NameId {
  proved require key.head < extends_prefix + @count
  claim result < @count and old @count <= @count <= old @count + 1

  if @count == @keys.size { @keys.grow_by(@keys.size, key) }
  @keys[@count] = key
  edit id =
    @recent[Int(((key.head +% key.tail *% 0xd6e8_feb8_6659_fd93) *% 0x9e37_79b9_7f4a_7c15) >> 54)]
  is_new = u32(Int((@keys[id].head ^ key.head) | (@keys[id].tail ^ key.tail) != 0))
  id += is_new * (@count - id)
  @count += is_new
  id
}

pub fn Mentions.add_text(edit self, name: [u8]) -> NameId { @add(padded(name), 0, name.size) }

// Adds a piece's names, and returns the id that each has here, or none if the ids might run out.
pub fn Names.merge(edit self, mentions: Mentions) -> List<NameId>? {
  claim never panics
  claim @count() >= old @count()
  claim if result is some(ids) {
    ids.size == mentions.count and every id in ids { id < @count() }
  }

  if @keys.size + mentions.count > vacant { return none }
  keys = mentions.keys[..mentions.count]

  // A large table isn't in the cache, so it's first read in loops whose misses can overlap.
  var ids = keys.map(key => @slots[@home(key)])
  for id in ids { @keys.prefetch(min(Int(id), @keys.size - 1)) }

  for index, key in keys {
    invariant ids.size == keys.size and every i in 0..index { ids[i] < @keys.size }

    if @keys.get(ids[index]) == key and key.prefix() is none { continue }
    head = if key.prefix() is some(prefix) { extends_prefix | ids[prefix] } else { key.head }
    ids[index] = @add_key(Key { ..key, head })
  }

  ids
}

// What's left of a table once no more names will be added.
pub type Spellings { keys: List<Key> }

pub fn Names.into_spellings(take self) -> Spellings { Spellings { keys: take @keys } }

pub fn Spellings.text(self, id: NameId) -> Text {
  var words = List<u64>(), key = @keys[id]
  while key.prefix() is some(prefix) {
    words.push(key.tail)
    key = @keys[prefix]
  }

  var bytes = concat([key.head.le_bytes(), key.tail.le_bytes()])
  for word in reverse words { bytes.put_le64(word) }
  bytes.truncate(bytes.find_or_end(0))
  bytes.into_text() else panic("names are ASCII")
}

fn Key.prefix(self) -> NameId? {
  if @head >= extends_prefix { NameId(@head - extends_prefix) } else { none }
}

const byte_masks: List<u64> = List.filled_by(9, count => {
  if count == 8 { u64.max_value() } else { (u64(1) << (8 * count)) - 1 }
})

// Keeps the first `count` bytes of a little-endian word: none if that's negative, and at most all.
pub inline fn first_bytes(word: u64, count: Int) -> u64 { word & byte_masks[count.clamp(0, 8)] }

inline fn Names.home(self, key: Key) -> Int {
  left = key.head ^ @seed ^ 0x9e37_79b9_7f4a_7c15
  right = key.tail ^ @seed.rotate_left(29) ^ 0xd6e8_feb8_6659_fd93
  mixed = ((left *% right) ^ left.mul_high(right)) *% 0x9e37_79b9_7f4a_7c15
  Int(mixed >> 31) & (@slots.size - 1)
}

inline fn Names.add_key(edit self, key: Key) -> NameId {
  claim result < @keys.size and old @keys.size <= @keys.size <= old @keys.size + 1

  var slot = @home(key)
  loop {
    id = @slots[slot]
    if id == vacant { return @insert(slot, key) }
    known = @keys[id]
    if (known.head == key.head) & (known.tail == key.tail) { return id }
    slot = (slot + 1) & (@slots.size - 1)
  }
}

fn Names.insert(edit self, slot: Int, key: Key) -> NameId {
  id = NameId(@keys.size)
  @slots[slot] = id
  @keys.push(key)
  if @keys.size * 3 > @slots.size { @grow() }
  id
}

fn Names.grow(edit self) {
  @slots = List.filled(@slots.size * 4, vacant)
  for id, key in @keys {
    var slot = @home(key)
    while @slots[slot] != vacant { slot = (slot + 1) & (@slots.size - 1) }
    @slots[slot] = NameId(id)
  }
}
