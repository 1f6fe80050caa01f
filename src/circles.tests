import random

// Pools 0 and 1 charge each other, and 2 charges them.
const sample: List<List<Account>> = [[1], [0], [0, 1]]

fn passes_check(numbers: [Size]) -> Bool { are_circles(sample, numbers, grouped(numbers, 3)) }

test "a circle comes before the pools that charge it, and its hub comes last" {
  expect find(sample).members == [[0, 1], [2]]
  expect find([[1, 2], [0], [0]]).members == [[1, 2, 0]]
}

test "the check refuses circles that are out of order, split or merged" {
  expect passes_check([0, 0, 1])
  expect not passes_check([1, 1, 0])
  expect not passes_check([0, 1, 2])
  expect not passes_check([0, 0, 0])
}

test "the library's answer passes the check, for every way to link four pools" {
  pools: List<Account> = [0, 1, 2, 3]
  for pattern in 0..(1 << 16) {
    links = pools.map(from => pools.filter(to => (pattern >> (4 * from + to)) % 2 == 1))
    expect find(links).members.flat_map(members => members).sorted() == pools
  }
}

// How many terms are copied from one row to another, if the pools are eliminated in this order.
fn terms_copied(links: [List<Account>], order: [Account]) -> Int {
  var rows = links.map(targets => Set.of(targets)), copied = 0
  for at, pool in order {
    targets = rows[pool].filter(to => to != pool)
    for later in order[at + 1..] {
      if rows[later].swap_remove(pool) {
        rows[later].add_all(targets)
        copied += targets.size
      }
    }
  }

  copied
}

// The first `services` pools charge the top tier, and the bottom tier charges them back. Each pool
// between charges about `width` of its own, and comes before them.
fn tiers(edit rng: random.Rng, services: Size, width: Size) -> List<List<Account>> {
  var links = List.filled(services, List.filled_by(width, at => Account(services + at)))
  var pool_count = services + width
  while links.size < pool_count {
    below = if pool_count < 300 { width + rng.below(2) } else { 0 }
    links.push(
      if below > 0 {
        List.filled_by(below, at => Account(pool_count + at))
      } else {
        List.filled_by(services, at => Account(at))
      }
    )
    pool_count += below
  }

  links
}

fn renumbered(links: [List<Account>], numbers: [Account]) -> List<List<Account>> {
  var moved = List.filled(links.size, List<Account>())
  for pool, targets in links { moved[numbers[pool]] = targets.map(to => numbers[to]) }
  moved
}

test "tiers of any shape and order take little more work than from the bottom up" (seed: u64) {
  var rng = random.new(seed)
  (services, width) = (1 + rng.below(12), 1 + rng.below(12))
  var links = tiers(edit rng, services, width)
  if each(false, true) { links = reversed(links) }

  var numbers = List.filled_by(links.size, pool => Account(pool))
  by_hand = terms_copied(links, numbers.reversed())
  match each(0..3) {
    0 => {}
    1 => numbers.reverse()
    else => rng.shuffle(edit numbers)
  }

  written = renumbered(links, numbers)
  [order] = find(written).members else panic("the group is one circle")
  expect terms_copied(written, order) <= 2 * by_hand
}
