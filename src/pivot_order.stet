// Chooses the order in which a circle's pools are eliminated. Any order gives the same figures, but
// a bad one takes hundreds of times as long.
//
// Eliminating a pool links each one that charges it to each one that it charges. So the next to go
// is always the one with the fewest such pairs, counting the links that earlier steps have added.
// That's Markowitz's rule.
import ./plan { Account }

// A pool's links with the other members of its circle that are still left.
data Neighbors { payers: Set<Account> = Set(), recipients: Set<Account> = Set() }

fn Neighbors.pair_count(self) -> Int { @payers.size * @recipients.size }

// Each pool's turn. `links` has the pools that it charges, and `numbers` has its circle.
pub fn turns(links: [List<Account>], numbers: [Size]) -> List<Int> {
  var neighbors = List.filled(links.size, Neighbors {})
  for from, targets in links {
    for to in targets {
      if numbers[to] == numbers[from] { link(edit neighbors, from, to) }
    }
  }

  // A pool is queued again whenever its count changes, and its older entries are skipped. Among
  // equals a hub goes last, so that it's the pool that a runaway's message names.
  var waiting = Heap.of(
    List.filled_by(links.size, pool => (neighbors[pool].pair_count(), links[pool].size, pool)),
    (a, b) => a < b,
  )
  var taken = List<Int?>.filled(links.size, none), turn = 0
  while waiting.pop((a, b) => a < b) is some((count, _, pool)) {
    if taken[pool] is not none or count != neighbors[pool].pair_count() { continue }
    taken[pool] = turn
    turn += 1
    for changed in bypass(edit neighbors, pool) {
      waiting.push((neighbors[changed].pair_count(), links[changed].size, changed), (a, b) => a < b)
    }
  }

  taken.map(given => given else panic("every pool has a turn"))
}

fn link(edit neighbors: [Neighbors], from: Account, to: Account) {
  if from != to and neighbors[from].recipients.add(to) { neighbors[to].payers.add(from) }
}

// Links the pool's payers straight to its recipients, and returns them all.
fn bypass(edit neighbors: [Neighbors], pool: Account) -> Set<Account> {
  Neighbors { payers, recipients } = replace(edit neighbors[pool], Neighbors {})
  for to in recipients { neighbors[to].payers.swap_remove(pool) }
  for from in payers {
    neighbors[from].recipients.swap_remove(pool)
    for to in recipients { link(edit neighbors, from, to) }
  }

  payers.union(recipients)
}
