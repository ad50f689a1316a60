// A sorted map from addresses, for finding the entry at or before an address. It keeps the keys
// apart from the values, in short chunks, so that a search touches few cache lines.

type Chunk<V> { keys: List<u64>, values: List<V> }

// A split moves all the later chunks, so chunks may grow longer once there are very many of them.
const chunks_per_key = 64

pub type AddressMap<V> {
  chunk_size: Size,
  first_keys: List<u64> = [],
  chunks: List<Chunk<V>> = [],
  pub readonly entries: ProofOnly<SpecMap<u64, V>>,
}
  claim @chunk_size >= 1 and @first_keys.size == @chunks.size
  claim every at, chunk in @chunks {
    chunk.keys.size == chunk.values.size
      and chunk.keys.size > 0
      and chunk.keys[0] == @first_keys[at]
      and is_ascending(chunk.keys)
  }
  claim every later in 0..@chunks.size {
    every at in 0..later {
      every key in @chunks[at].keys { key < @first_keys[later] }
    }
  }
  // The chunks hold the entries, and nothing else.
  claim every chunk in @chunks {
    every i, key in chunk.keys { @entries.get(key) == chunk.values[i] }
  }
  claim every key: u64 {
    if @entries.has(key) {
      any chunk in @chunks { chunk.keys.has(key) }
    }
  }

spec fn is_ascending(keys: [u64]) -> Bool {
  every j in 0..keys.size {
    every i in 0..j { keys[i] < keys[j] }
  }
}

pub fn AddressMap.new<V: Plain>(chunk_size: Size = 128) -> AddressMap<V> {
  require chunk_size >= 1
  claim every key: u64 { not result.entries.has(key) }

  AddressMap { chunk_size, entries: proof_only(SpecMap<u64, V>()) }
}

// An entry, and where it was found.
pub type Entry<V> { pub readonly key: u64, pub readonly value: V, at: Size, index: Size }

// Says whether an entry's key is still where it was found.
pub spec fn AddressMap.is_current<V: Plain>(self, entry: Entry<V>) -> Bool {
  @chunks.get(entry.at) is some(chunk) and chunk.keys.get(entry.index) == entry.key
}

// Returns the entry with the highest key that isn't above the address.
pub fn AddressMap.at_or_before<V: Plain>(self, address: u64) -> Entry<V>? {
  claim if result is some(entry) {
    entry.key <= address and @entries.get(entry.key) == entry.value and @is_current(entry)
  }

  claim every key: u64 {
    if key <= address and @entries.has(key) { result is some(entry) and key <= entry.key }
  }

  at = count_up_to(@first_keys, address) - 1
  if at < 0 { return none }
  chunk = @chunks[at]
  index = count_up_to(chunk.keys, address) - 1
  Entry { key: chunk.keys[index], value: chunk.values[index], at, index }
}

// Gives an entry another value, without searching for it again.
pub fn AddressMap.update<V: Plain>(edit self, entry: Entry<V>, value: V) {
  proved require @is_current(entry)
  claim every key: u64 {
    @entries.get(key) == if key == entry.key { value } else { (old @entries).get(key) }
  }

  @entries = proof_only(@entries.with_entry(entry.key, value))
  @chunks[entry.at].values[entry.index] = value
}

pub fn AddressMap.insert<V: Plain>(edit self, address: u64, value: V) {
  proved require not @entries.has(address)
  claim every key: u64 {
    @entries.get(key) == if key == address { value } else { (old @entries).get(key) }
  }

  @entries = proof_only(@entries.with_entry(address, value))
  if @chunks.is_empty() {
    @first_keys.push(address)
    @chunks.push(Chunk { keys: [address], values: [value] })
    return
  }

  at = max(count_up_to(@first_keys, address) - 1, 0)
  edit chunk = @chunks[at]
  index = count_up_to(chunk.keys, address)
  chunk.keys.insert(index, address)
  chunk.values.insert(index, value)
  @first_keys[at] = chunk.keys[0]
  if chunk.keys.size > max(@chunk_size, @first_keys.size / chunks_per_key) { @split(at) }
}

fn AddressMap.split<V: Plain>(edit self, at: Size) {
  proved require at < @chunks.size and @chunks[at].keys.size >= 2
  claim identical(@entries, old @entries)

  edit chunk = @chunks[at]
  half = chunk.keys.size / 2
  upper = Chunk { keys: chunk.keys.split_off(half), values: chunk.values.split_off(half) }
  @first_keys.insert(at + 1, upper.keys[0])
  @chunks.insert(at + 1, upper)
}

pub fn AddressMap.remove<V: Plain>(edit self, address: u64) {
  proved require @entries.has(address)
  claim every key: u64 {
    @entries.get(key) == if key == address { none } else { (old @entries).get(key) }
  }

  @entries = proof_only(@entries.without(address))
  at = count_up_to(@first_keys, address) - 1
  edit chunk = @chunks[at]
  index = count_up_to(chunk.keys, address) - 1
  _ = chunk.keys.remove(index)
  _ = chunk.values.remove(index)
  if chunk.keys.first() is some(first) {
    @first_keys[at] = first
  } else {
    _ = @first_keys.remove(at)
    _ = @chunks.remove(at)
  }
}

// Each round compares seven keys, whose loads don't wait for one another, and takes no branch.
fn count_up_to(keys: [u64], address: u64) -> Int {
  proved require is_ascending(keys)
  claim 0 <= result <= keys.size
  claim every i, key in keys { (key <= address) == (i < result) }

  spec answer = keys.find_where(key => key > address) else keys.size
  var start = 0, size = keys.size
  while size > 8 {
    invariant 0 <= start <= answer <= start + size <= keys.size

    step = size / 8
    var below = 0
    for i in 1..8 {
      invariant 0 <= below < i and start + below * step <= answer
      invariant below == i - 1 or answer <= start + (below + 1) * step

      below += Int(keys[start + i * step] <= address)
    }

    start += below * step
    size = if below == 7 { size - 7 * step } else { step }
  }

  prove every n in 0..=size {
    keys[start..start + n].count(key => key <= address) == min(n, answer - start)
  }

  start + keys[start..start + size].count(key => key <= address)
}

type Small = Int where 0 <= it < 40

test "a map agrees with a plain set" (toggles: List<Small>) {
  var map = AddressMap<Int>(each(1, 3, 128)), present = Set<Int>()
  for address in toggles {
    if present.add(address) {
      map.insert(u64(address), -1)
      map.update(map.at_or_before(u64(address)) else panic("it was just added"), address)
    } else {
      _ = present.swap_remove(address)
      map.remove(u64(address))
    }

    for probe in 0..41 {
      expect map.at_or_before(u64(probe))?.value == present.keys().filter(key => key <= probe).max()
    }
  }
}

// An insertion or a removal may move all the chunks, and all the entries of one.
test "a map's lists are far shorter than the map, in whatever order it's filled" (factor: u16) {
  size = 1 << 14
  step = each(1, -1, Int(factor) | 1)
  var map = AddressMap<Int>(1)
  for i in 1..=size { map.insert(u64((i * step).floor_mod(size)), i) }

  limit = 16 * size.isqrt()
  expect map.chunks.size <= limit and map.chunks.all(chunk => chunk.keys.size <= limit)
}

test "counting finds every position in a list of any length" {
  for size in 0..200 {
    keys = List.filled_by(size, i => u64(2 * i + 1))
    for address in 0..=2 * size { expect count_up_to(keys, u64(address)) == (address + 1) / 2 }
  }
}
