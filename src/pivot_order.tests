// The order is read from `circles.find`, which sorts each circle's members by their turns.
import random
import ./circles

test "a circle's hub comes last" {
  expect circles.find([[1, 2], [0], [0]]).members == [[1, 2, 0]]
}

// How many terms are copied from one row to another, if the pools are eliminated in this order.
fn terms_copied(links: [List<Account>], order: [Account]) -> Int {
  var rows = links.map(targets => Set.of(targets)), copied = 0
  for at, pool in order {
    targets = rows[pool].filter(to => to != pool)
    for later in order[at + 1..] {
      if rows[later].swap_remove(pool) {
        rows[later].add_all(targets)
        copied += targets.size
      }
    }
  }

  copied
}

// The first `services` pools charge the top tier, and the bottom tier charges them back. Each pool
// between charges about `width` of its own, and comes before them.
fn tiers(edit rng: random.Rng, services: Size, width: Size) -> List<List<Account>> {
  var links = List.filled(services, List.filled_by(width, at => Account(services + at)))
  var pool_count = services + width
  while links.size < pool_count {
    below = if pool_count < 300 { width + rng.below(2) } else { 0 }
    links.push(
      if below > 0 {
        List.filled_by(below, at => Account(pool_count + at))
      } else {
        List.filled_by(services, at => Account(at))
      }
    )
    pool_count += below
  }

  links
}

// The same pools, with each charge going the other way.
fn turned_round(links: [List<Account>]) -> List<List<Account>> {
  var turned = List.filled(links.size, List<Account>())
  for from, targets in links {
    for to in targets { turned[to].push(from) }
  }

  turned
}

fn renumbered(links: [List<Account>], numbers: [Account]) -> List<List<Account>> {
  var moved = List.filled(links.size, List<Account>())
  for pool, targets in links { moved[numbers[pool]] = targets.map(to => numbers[to]) }
  moved
}

test "tiers of any shape and order take little more work than from the bottom up" (seed: u64) {
  var rng = random.new(seed)
  (services, width) = (1 + rng.below(12), 1 + rng.below(12))
  var links = tiers(edit rng, services, width)
  if each(false, true) { links = turned_round(links) }

  var numbers = List.filled_by(links.size, pool => Account(pool))
  by_hand = terms_copied(links, numbers.reversed())
  match each(0..3) {
    0 => {}
    1 => numbers.reverse()
    else => rng.shuffle(edit numbers)
  }

  written = renumbered(links, numbers)
  [order] = circles.find(written).members else panic("the group is one circle")
  expect terms_copied(written, order) <= 2 * by_hand
}
