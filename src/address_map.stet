// A sorted map from addresses, for finding the entry at or before an address. It keeps the keys
// apart from the values, in short chunks, so that a search touches few cache lines.

// Neither list is empty, and the keys are in order.
type Chunk<V> { keys: List<u64>, values: List<V> }

pub type AddressMap<V> {
  max_chunk_size: Size,
  first_keys: List<u64> = [],
  chunks: List<Chunk<V>> = [],
}

pub fn AddressMap.new<V>(max_chunk_size: Size = 128) -> AddressMap<V> {
  require max_chunk_size >= 1

  AddressMap { max_chunk_size }
}

pub fn AddressMap.at_or_before<V>(self, address: u64) -> edit V? {
  at = count_up_to(@first_keys, address) - 1
  if at < 0 { return none }
  @chunks[at].values[count_up_to(@chunks[at].keys, address) - 1]
}

// The address mustn't be in the map already.
pub fn AddressMap.insert<V>(edit self, address: u64, take value: V) {
  if @chunks.is_empty() {
    @first_keys.push(address)
    @chunks.push(Chunk { keys: [], values: [] })
  }

  at = max(count_up_to(@first_keys, address) - 1, 0)
  edit chunk = @chunks[at]
  index = count_up_to(chunk.keys, address)
  chunk.keys.insert(index, address)
  chunk.values.insert(index, value)
  @first_keys[at] = chunk.keys[0]
  if chunk.keys.size > @max_chunk_size {
    half = chunk.keys.size / 2
    upper = Chunk { keys: chunk.keys.split_off(half), values: chunk.values.split_off(half) }
    @first_keys.insert(at + 1, upper.keys[0])
    @chunks.insert(at + 1, upper)
  }
}

// The address has to be in the map.
pub fn AddressMap.remove<V>(edit self, address: u64) {
  at = count_up_to(@first_keys, address) - 1
  edit chunk = @chunks[at]
  index = count_up_to(chunk.keys, address) - 1
  _ = chunk.keys.remove(index)
  _ = chunk.values.remove(index)
  if chunk.keys.first() is some(first) {
    @first_keys[at] = first
  } else {
    _ = @first_keys.remove(at)
    _ = @chunks.remove(at)
  }
}

// Each round compares seven keys, whose loads don't wait for one another, and takes no branch.
fn count_up_to(keys: [u64], address: u64) -> Int {
  var start = 0, size = keys.size
  while size > 8 {
    step = size / 8
    var below = 0
    for i in 1..8 { below += Int(keys[start + i * step] <= address) }
    start += below * step
    size = if below == 7 { size - 7 * step } else { step }
  }

  start + keys[start..start + size].count(key => key <= address)
}

type Small = Int where 0 <= it < 40

test "a map agrees with a plain set" (toggles: List<Small>) {
  var map = AddressMap<Int>(each(1, 3, 128)), present = Set<Int>()
  for address in toggles {
    if present.add(address) {
      map.insert(u64(address), address)
    } else {
      _ = present.swap_remove(address)
      map.remove(u64(address))
    }

    for probe in 0..41 {
      expect map.at_or_before(u64(probe)) == present.keys().filter(key => key <= probe).max()
    }
  }
}

test "counting finds every position in a list of any length" {
  for size in 0..200 {
    keys = List.filled_by(size, i => u64(2 * i + 1))
    for address in 0..=2 * size { expect count_up_to(keys, u64(address)) == (address + 1) / 2 }
  }
}
