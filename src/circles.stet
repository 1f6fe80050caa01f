// Groups the pools that can all reach each other. A pool that's in no circle is a group of one.
//
// The library that finds the groups isn't proved, so its answer is checked on every call. Here
// `links` has, for each pool, the pools that it charges.
import graph
import ./pivot_order
import ./plan { Account, Region }

// `members` has each circle's pools, in the order to eliminate them. `numbers` has each pool's
// circle.
pub data Circles { members: List<List<Account>>, numbers: List<Size> }

pub spec fn is_closed(links: [List<Account>], region: Region) -> Bool {
  every pool in 0..links.size {
    every to in links[pool] {
      if region.has(pool) { region.has(to) }
    }
  }
}

pub spec fn has_no_repeats(pools: [Account]) -> Bool {
  every j in 0..pools.size {
    every i in 0..j { pools[i] != pools[j] }
  }
}

// Each pool is listed once, in the circle that has its number.
pub spec fn lists_each_once(members: [List<Account>], numbers: [Size]) -> Bool {
  (every pool in 0..numbers.size {
    numbers[pool] < members.size and members[numbers[pool]].has(pool)
  })
    and every number in 0..members.size {
      has_no_repeats(members[number])
        and every pool in members[number] { pool < numbers.size and numbers[pool] == number }
    }
}

// A circle comes after those that it charges.
pub spec fn is_ordered(links: [List<Account>], numbers: [Size]) -> Bool {
  numbers.size == links.size and every pool in 0..links.size {
    every to in links[pool] { to < links.size and numbers[to] <= numbers[pool] }
  }
}

pub spec fn splits_no_circle(region: Region, numbers: [Size]) -> Bool {
  every pool in 0..numbers.size {
    every other in 0..numbers.size {
      if numbers[pool] == numbers[other] { region.has(pool) == region.has(other) }
    }
  }
}

pub fn find(links: [List<Account>]) -> Circles {
  claim lists_each_once(result.members, result.numbers) and is_ordered(links, result.numbers)

  // Money that reaches one member of a circle reaches them all.
  claim every region: Region {
    if is_closed(links, region) { splits_no_circle(region, result.numbers) }
  }

  components = graph.Graph
    .of(links, (edges, targets) => for to in targets { edges.add(to) })
    .strongly_connected_components()
  numbers = components.labels.map(label => Size(label))
  members = grouped(numbers, components.count)
  if not are_circles(links, numbers, members) { panic("the graph library finds the circles") }

  turns = pivot_order.turns(links, numbers)
  Circles { members: members.map(pools => pools.sorted_by(pool => turns[pool])), numbers }
}

fn grouped(numbers: [Size], count: Size) -> List<List<Account>> {
  claim lists_each_once(result, numbers)

  var members = List.filled(count, List<Account>())
  for pool, number in numbers { members[number].push(pool) }

  members
}

fn are_circles(links: [List<Account>], numbers: [Size], members: [List<Account>]) -> Bool {
  claim if result { is_ordered(links, numbers) }
  claim every region: Region {
    if result and is_closed(links, region) { splits_no_circle(region, numbers) }
  }

  if numbers.size != links.size { return false }
  for pool, targets in links {
    if not targets.all(to => to < links.size and numbers[to] <= numbers[pool]) { return false }
  }

  leaders = numbers.map(number => members[number][0])
  backward = reversed(links)
  prove every region: Region {
    if is_closed(links, region) { is_closed(backward, region.complement()) }
  }

  leaders_reach_all(links, leaders) and leaders_reach_all(backward, leaders)
}

// Whether each pool can be reached from its leader, through pools that have the same one.
fn leaders_reach_all(links: [List<Account>], leaders: [Account]) -> Bool {
  claim every region: Region {
    if result and is_closed(links, region) {
      every pool in 0..leaders.size {
        if region.has(leaders[pool]) { region.has(pool) }
      }
    }
  }

  var is_reached = List.filled(leaders.size, false), waiting = List<Account>()
  for pool, leader in leaders {
    if pool == leader { waiting.push(pool) }
  }

  while waiting.pop() is some(pool) {
    invariant every region: Region {
      if is_closed(links, region) {
        (every next in waiting {
          next < leaders.size and (not region.has(leaders[next]) or region.has(next))
        })
          and every done in 0..leaders.size {
            if is_reached[done] and region.has(leaders[done]) { region.has(done) }
          }
      }
    }

    if is_reached[pool] { continue }
    is_reached[pool] = true
    waiting.append(links[pool].filter(to => leaders[to] == leaders[pool]))
  }

  is_reached.all(flag => flag)
}

fn reversed(links: [List<Account>]) -> List<List<Account>> {
  claim result.size == links.size
  claim every to in 0..result.size {
    every from in result[to] { from < links.size and links[from].has(to) }
  }

  var sources = List.filled(links.size, List<Account>())
  for from, targets in links {
    for to in targets { sources[to].push(from) }
  }

  sources
}
