// Rounds a cost's final shares to hundredths of a percent, without losing or adding any of it.
import big { Nat }
import ./equation { Equation }

// 100.00%, in hundredths of a percent.
const whole_cost = 10_000

// Each term's share in hundredths of a percent.
//
// All are rounded down, and the hundredths that are left over go to those that lost the most, or
// among equals, to the first.
pub fn in_hundredths(shares: Equation) -> List<Int> {
  proved require shares.adds_up()
  claim result.size == shares.terms.size

  // The ledger spreads all of the cost, and no more.
  claim result.sum() == 10_000

  // No figure is as much as 0.01 from the exact percentage.
  claim every error in errors(shares, result) {
    -shares.whole.value() < error < shares.whole.value()
  }

  // They're the nearest figures, with a half rounded up, whenever those total 100.00.
  claim if nearest(shares).sum() == 10_000 { identical(result, nearest(shares)) }

  var rounded = List<Int>(), remainders = List<Nat>()
  for at, term in shares.terms {
    invariant rounded.size == at and remainders.size == at
    invariant every done in 0..at {
      remainders[done].value() < shares.whole.value()
        and rounded[done] * shares.whole.value() + remainders[done].value()
          == 10_000 * shares.terms[done].parts.value()
    }

    division = term.parts.mul(Nat.from_u64(whole_cost)).div_rem(shares.whole)
      else panic("a whole is never zero")
    rounded.push(Int(division.quotient.to_u64() else panic("a share is at most one")))
    remainders.push(division.remainder)
  }

  var order = List.filled_by(rounded.size, at => at)
  spec unsorted = order
  order.sort_with((a, b) => remainders[a].compare(remainders[b]) > 0)
  proof permutation_has_same_items(order, unsorted)
  left_over = whole_cost - rounded.sum()
  spec floors = rounded
  for rank, at in order[..left_over] {
    invariant rounded.size == floors.size and rounded.sum() == floors.sum() + rank
    invariant every place, row in order {
      rounded[row] == floors[row] + if place < rank { 1 } else { 0 }
    }

    rounded[at] += 1
  }

  prove every i in 0..order.size {
    every j in 0..order.size {
      errors(shares, rounded)[order[i]] - errors(shares, rounded)[order[j]] <= shares.whole.value()
    }
  }

  proof fair_is_close(shares, rounded)
  proof fair_is_nearest(shares, rounded)
  rounded
}

// How far each figure is above its exact percentage, where `shares.whole` stands for 0.01.
spec fn errors(shares: Equation, figures: [Int]) -> [Int] {
  range_list(0, min(figures.size, shares.terms.size))
    .map(at => figures[at] * shares.whole.value() - 10_000 * shares.terms[at].parts.value())
}

spec fn nearest(shares: Equation) -> [Int] {
  shares.terms.map(
    term => (20_000 * term.parts.value() + shares.whole.value()) / (2 * shares.whole.value())
  )
}

// The figures total 100.00, and moving 0.01 from one to another wouldn't bring those two closer.
spec fn is_fair(shares: Equation, figures: [Int]) -> Bool {
  figures.size == shares.terms.size
    and figures.sum() == 10_000
    and every one in errors(shares, figures) {
      every other in errors(shares, figures) { one - other <= shares.whole.value() }
    }
}

// The errors cancel out, so if one were 0.01 or more, another would be too far the other way.
proof fn fair_is_close(shares: Equation, figures: [Int]) {
  require shares.adds_up(), is_fair(shares, figures)
  claim every error in errors(shares, figures) {
    -shares.whole.value() < error < shares.whole.value()
  }

  all = errors(shares, figures)
  prove all.sum() == 0
  zeros = all.map(_ => 0)
  sums_order(all, zeros)
}

// No figure is above its nearest while another is below, so if the totals agree, they all do.
proof fn fair_is_nearest(shares: Equation, figures: [Int]) {
  require is_fair(shares, figures)
  claim if nearest(shares).sum() == 10_000 { identical(figures, nearest(shares)) }

  prove every at, error in errors(shares, figures) {
    (figures[at] > nearest(shares)[at]) == (2 * error > shares.whole.value())
      and (figures[at] < nearest(shares)[at]) == (2 * error <= -shares.whole.value())
  }

  sums_order(figures, nearest(shares))
  sums_order(nearest(shares), figures)
}

proof fn sums_order(low: [Int], high: [Int]) {
  require low.size == high.size
  claim if every at in 0..low.size { low[at] <= high[at] } {
    low.sum() <= high.sum() and (low.sum() < high.sum() or identical(low, high))
  }

  if low.size > 0 { sums_order(low[..low.size - 1], high[..low.size - 1]) }
}
