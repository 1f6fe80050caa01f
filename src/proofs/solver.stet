// What the solver's helpers claim of one circle, and the lemmas that carry that over to the system.
part of solver

spec fn hold_for(system: [Equation?], pools: [Account], values: Values) -> Bool {
  every pool in pools { holds_at(system, pool, values) }
}

// The solutions hold for the pools outside a circle that its rows name.
spec fn exits_hold(
  rows: [Equation],
  members: [Account],
  landings: [Equation?],
  values: Values,
) -> Bool {
  every to in 0..landings.size {
    members.has(to) or none_mention(rows, to) or holds_at(landings, to, values)
  }
}

// `links` has, for each pool, the pools that its equation names.
spec fn are_links_of(system: [Equation?], links: [List<Account>]) -> Bool {
  links.size == system.size
    and (every pool in 0..system.size {
      every to in 0..system.size {
        links[pool].has(to) == (system[pool] is some(row) and mentions(row.terms, to))
      }
    })
    and every targets in links {
      every to in targets { to < system.size }
    }
}

spec fn are_rows_of(rows: [Equation], system: [Equation?], members: [Account]) -> Bool {
  rows.size == members.size and every at in 0..members.size {
    members[at] < system.size and system[members[at]] is some(row) and identical(row, rows[at])
  }
}

// `landings` has a solution for each of `pools`, and is otherwise as it was.
spec fn adds_only(landings: [Equation?], earlier: [Equation?], pools: [Account]) -> Bool {
  landings.size == earlier.size and every pool in 0..landings.size {
    if pools.has(pool) {
      landings[pool] is not none
    } else {
      identical(landings[pool], earlier[pool])
    }
  }
}

// If the earlier solutions and the rows are covered, so are the new solutions.
spec fn keeps_cover(landings: [Equation?], earlier: [Equation?], rows: [Equation]) -> Bool {
  every values: Values {
    if all_covered(earlier, values) and each_covered(rows, values) { all_covered(landings, values) }
  }
}

// `landings` has gained a solution for each member, and those say just what the rows do.
spec fn adds_solutions(
  landings: [Equation?],
  earlier: [Equation?],
  rows: [Equation],
  members: [Account],
) -> Bool {
  are_final(landings)
    and adds_only(landings, earlier, members)
    and keeps_cover(landings, earlier, rows)
    and every values: Values {
      if exits_hold(rows, members, earlier, values) {
        hold_for(landings, members, values) == each_holds(rows, values)
      }
    }
}

spec fn each_ready(rows: [Equation], landings: [Equation?], members: [Account]) -> Bool {
  every row in rows { is_ready(row, landings, members) }
}

// The circle has been solved, or else nothing has changed, and it's waiting for another pool's
// solution or doesn't settle.
spec fn solves_if_able(
  landings: [Equation?],
  earlier: [Equation?],
  rows: [Equation],
  members: [Account],
) -> Bool {
  (each_ready(rows, earlier, members) and adds_solutions(landings, earlier, rows, members))
    or (identical(landings, earlier) and every values: Values {
      not (each_ready(rows, earlier, members)
        and values.are_weights()
        and none_covered(rows, values))
    })
}

// The circles come after those that they charge, and no closed region has just a part of one.
spec fn are_circles_of(system: [Equation?], found: Circles) -> Bool {
  found.numbers.size == system.size
    and lists_each_once(found.members, found.numbers)
    and (every pool in 0..system.size {
      every to in 0..system.size {
        if system[pool] is some(row) and mentions(row.terms, to) {
          found.numbers[to] <= found.numbers[pool]
        }
      }
    })
    and every region: Region {
      if is_closed(system, region) { circles.splits_no_circle(region, found.numbers) }
    }
}

// What `solve` claims is true of the circles before `number`, and the others have no solution yet.
spec fn is_solved_before(
  number: Int,
  system: [Equation?],
  landings: [Equation?],
  found: Circles,
) -> Bool {
  found.numbers.size == system.size
    and are_final(landings)
    and skips_nothing(system, landings)
    and are_equivalent(system, landings)
    and (every values: Values {
      if all_covered(system, values) { all_covered(landings, values) }
    })
    and (every region: Region {
      every values: Values {
        if settles(system, region, values) {
          every pool in 0..system.size {
            if region.has(pool) and found.numbers[pool] < number { landings[pool] is not none }
          }
        }
      }
    })
    and every pool in 0..system.size { found.numbers[pool] < number or landings[pool] is none }
}

proof fn links_follow_system(system: [Equation?], links: [List<Account>], found: Circles) {
  require are_links_of(system, links)
  require lists_each_once(found.members, found.numbers), circles.is_ordered(links, found.numbers)
  require every region: Region {
    if circles.is_closed(links, region) { circles.splits_no_circle(region, found.numbers) }
  }

  claim are_circles_of(system, found)

  prove every region: Region {
    if is_closed(system, region) { circles.is_closed(links, region) }
  }
}

proof fn one_more_is_solved(
  number: Int,
  system: [Equation?],
  earlier: [Equation?],
  landings: [Equation?],
  found: Circles,
  rows: [Equation],
) {
  require are_circles_of(system, found), is_solved_before(number, system, earlier, found)
  require 0 <= number < found.members.size, are_rows_of(rows, system, found.members[number])
  require solves_if_able(landings, earlier, rows, found.members[number])
  claim is_solved_before(number + 1, system, landings, found)

  members = found.members[number]

  // A circle in a region that settles has all that it needs to be solved.
  prove every region: Region {
    every values: Values {
      if settles(system, region, values) {
        (every pool in members { not region.has(pool) })
          or (none_covered(rows, values) and each_ready(rows, earlier, members))
      }
    }
  } by {
    if members.first_where(pool => region.has(pool)) is some(first) {
      prove every pool in members { region.has(pool) }
      prove none_covered(rows, values)
      prove every row in rows {
        every to in 0..system.size {
          if mentions(row.terms, to) { region.has(to) and found.numbers[to] <= number }
        }
      }
    }
  }

  if each_ready(rows, earlier, members) and adds_solutions(landings, earlier, rows, members) {
    stays_equivalent(system, earlier, landings, members, rows)
  }
}

proof fn stays_equivalent(
  system: [Equation?],
  earlier: [Equation?],
  landings: [Equation?],
  members: [Account],
  rows: [Equation],
) {
  require earlier.size == system.size, are_equivalent(system, earlier)
  require are_rows_of(rows, system, members), every pool in members { earlier[pool] is none }
  require each_ready(rows, earlier, members), adds_solutions(landings, earlier, rows, members)
  require every region: Region {
    if is_closed(system, region) {
      (every pool in members { region.has(pool) })
        or (every pool in members { not region.has(pool) })
    }
  }

  claim are_equivalent(system, landings)

  prove every region: Region {
    every values: Values {
      if is_closed(system, region) {
        hold_where_solved(system, landings, region, values)
          == hold_where_solved(landings, landings, region, values)
      }
    }
  } by {
    if every pool in members { region.has(pool) } {
      prove if hold_where_solved(earlier, earlier, region, values) {
        exits_hold(rows, members, earlier, values)
      }
    }
  }
}
