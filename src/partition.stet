// Disjoint sets of the numbers from 0. The library's UnionFind makes no claims, so a proof can't
// tell what it has joined.

// `roots` has the lowest number in each number's set. Following the parents leads there.
pub type Partition {
  parents: List<u32> = [],
  pub readonly roots: ProofOnly<List<Size>> = proof_only([]),
}
  claim @roots.size == @parents.size
  claim every n, parent in @parents {
    parent <= n and @roots[parent] == @roots[n] and (parent == n) == (@roots[n] == n)
  }
  claim every n, root in @roots { root <= n and @roots[root] == root }

pub spec fn Partition.are_joined(self, a: Int, b: Int) -> Bool {
  0 <= a < @roots.size and 0 <= b < @roots.size and @roots[a] == @roots[b]
}

pub fn Partition.new() -> Partition {
  claim result.roots.size == 0

  Partition {}
}

// Adds the next number, in a set of its own.
pub fn Partition.grow(edit self) {
  claim @roots == old @roots + [old @roots.size]

  @roots = proof_only(@roots + [@parents.size])
  @parents.push(u32(@parents.size))
}

pub fn Partition.find(edit self, n: Size) -> Size {
  claim n < @roots.size and result == @roots[n] and @roots == old @roots

  var at = n
  while @parents[at] != at {
    invariant if n < @roots.size { at < @roots.size and @roots[at] == @roots[n] } else { at == n }

    // Skipping a step shortens the path for next time.
    @parents[at] = @parents[@parents[at]]
    at = @parents[at]
  }

  at
}

pub fn Partition.join(edit self, a: Size, b: Size) {
  claim @roots.size == old @roots.size and a < @roots.size and b < @roots.size
  claim every n, root in old @roots {
    @roots[n]
      == if root == (old @roots)[a] or root == (old @roots)[b] {
        min((old @roots)[a], (old @roots)[b])
      } else {
        root
      }
  }

  (first, second) = (@find(a), @find(b))
  (low, high) = (min(first, second), max(first, second))
  @parents[high] = u32(low)
  @roots = proof_only(@roots.map(root => if root == high { low } else { root }))
}

test "joining sets gives them their lowest number as a root" {
  var sets = Partition()
  for _ in 0..6 { sets.grow() }
  for (a, b) in [(4, 5), (3, 5), (2, 0), (5, 1), (4, 3)] { sets.join(a, b) }
  expect List.filled_by(6, n => sets.find(n)) == [0, 1, 0, 1, 1, 1]
}
