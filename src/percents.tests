import ./fraction { Fraction }
import ./plan { Charge }

// The percents of a cost that's divided in proportion to the weights, which are all above 0.
fn divided(weights: [Int]) -> List<Int> {
  charges = List.filled_by(weights.size, at => Charge {
    to: at + 1,
    share: Fraction.of(u64(weights[at]), u64(weights.sum())),
    markup: Fraction.of(0),
  })

  in_hundredths(Equation.of(0, charges, :at_cost))
}

test "each share is rounded to the nearest, and a half up, if that totals 100.00" {
  expect divided([1]) == [10_000]
  expect divided([1, 2]) == [3333, 6667]
  expect divided([100_050, 449_925, 450_015, 10]) == [1001, 4499, 4500, 0]
  expect divided([1, 999_999_999]) == [0, 10_000]
}

test "a total that would fall short is made up by those that lost the most" {
  expect divided([333_331, 333_335, 333_334]) == [3333, 3334, 3333]
}

test "a total that would be over is taken from those that gained the most" {
  expect divided([333_370, 333_360, 333_270]) == [3334, 3333, 3333]
}

test "among equals, the earlier rows get the higher figure" {
  expect divided([1, 1, 1]) == [3334, 3333, 3333]
  expect divided([1, 1, 1, 1, 1, 1]) == [1667, 1667, 1667, 1667, 1666, 1666]
  expect divided([10_005, 89_995]) == [1001, 8999]
}

test "a share that needs no rounding is never moved, even if it's the first or the largest" {
  expect divided([27, 1, 1, 1]) == [9000, 334, 333, 333]
}

test "a cost isn't lost if every share is nearest to 0.00" {
  expect divided(List.filled(30_000, 1)) == List.filled(10_000, 1) + List.filled(20_000, 0)
}

test "they total 100.00, each is within 0.01, and as few as possible aren't the nearest" (
  first: u16,
  others: List<u16>,
) {
  limit = each(3, 65_536)  // Small weights make ties common.
  weights = others.map(weight => Int(weight) % limit + 1) + [Int(first) % limit + 1]
  total = weights.sum()
  nearest = weights.map(weight => (20_000 * weight + total) / (2 * total))
  percents = divided(weights)
  expect percents.size == weights.size and percents.sum() == 10_000

  var moved = 0
  for at, percent in percents {
    expect (percent * total - weights[at] * 10_000).abs() < total
    moved += (percent - nearest[at]).abs()
  }

  expect moved == (nearest.sum() - 10_000).abs()
}
