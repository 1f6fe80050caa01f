// Rounds a cost's final shares to hundredths of a percent, without losing or adding any of the
// cost.
import big { Nat }
import ./equation { Equation }

// 100.00%, in hundredths of a percent.
const whole_cost = 10_000

// Each term's share in hundredths of a percent, for shares that add up to one.
//
// All are rounded down, and the hundredths that are left over go to those that lost the most, or
// among equals, to the first. If rounding each to the nearest would total 100.00%, this is the
// same.
pub fn in_hundredths(shares: Equation) -> List<Int> {
  var rounded = List<Int>(), remainders = List<Nat>()
  for term in shares.terms {
    division = term.parts.mul(Nat.from_u64(whole_cost)).div_rem(shares.whole)
      else panic("a whole is never zero")
    rounded.push(Int(division.quotient.to_u64() else panic("a share is at most one")))
    remainders.push(division.remainder)
  }

  var order = List.filled_by(rounded.size, at => at)
  order.sort_with((a, b) => remainders[a].compare(remainders[b]) > 0)
  left_over = whole_cost - rounded.sum()
  for at in order[..left_over] { rounded[at] += 1 }
  rounded
}
