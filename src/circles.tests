// Pools 0 and 1 charge each other, and 2 charges them.
const sample: List<List<Account>> = [[1], [0], [0, 1]]

fn passes_check(numbers: [Size]) -> Bool { are_circles(sample, numbers, grouped(numbers, 3)) }

test "a circle comes before the pools that charge it" {
  expect find(sample).members == [[0, 1], [2]]
}

test "the check refuses circles that are out of order, split or merged" {
  expect passes_check([0, 0, 1])
  expect not passes_check([1, 1, 0])
  expect not passes_check([0, 1, 2])
  expect not passes_check([0, 0, 0])
}

test "the library's answer passes the check, for every way to link four pools" {
  pools: List<Account> = [0, 1, 2, 3]
  for pattern in 0..(1 << 16) {
    links = pools.map(from => pools.filter(to => (pattern >> (4 * from + to)) % 2 == 1))
    expect find(links).members.flat_map(members => members).sorted() == pools
  }
}
