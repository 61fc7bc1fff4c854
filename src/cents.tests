fn integers(numbers: [Int]) -> List<Integer> { numbers.map(n => Integer.from_int(n)) }

fn round_tenths(tenths: [Int], target: Int) -> List<Cents> {
  round_to_total(integers(tenths), Integer.from_int(10), Integer.from_int(target))
}

test "half a cent rounds up" {
  rounded = integers([0, 4, 5, 14, 25]).map(tenths => nearest(tenths, Integer.from_int(10)))
  expect rounded == integers([0, 0, 1, 1, 3])
}

test "the largest fractions of a cent go up" {
  expect round_tenths([13, 28, 9], 5) == integers([1, 3, 1])
  expect round_tenths([-13, -28, -9], -5) == integers([-1, -3, -1])
  expect round_tenths([4, 4, 4], 1) == integers([1, 0, 0])
  expect round_tenths([], 0) == integers([])
}

test "a spare cent never goes to a part that's zero" {
  expect round_tenths([0, 1, 0], 1) == integers([0, 1, 0])
  expect round_tenths([0, -1, 0], -1) == integers([0, -1, 0])
}

test "amounts are written with two places" {
  amounts = integers([0, 5, -5, 100, -123456])
  expect amounts.map(amount => text(amount)).join(" ") == "0.00 0.05 -0.05 1.00 -1234.56"
  expect amounts.map(amount => signed_text(amount)).join(" ") == "0.00 +0.05 -0.05 +1.00 -1234.56"
}

test "no part goes up ahead of a larger fraction, or of an earlier one that ties" (
  drawn: List<i8>,
) {
  tenths = drawn.map(each => Int(each))
  rounded = round_tenths(tenths, tenths.sum().floor_div(10))
  went_up = List.filled_by(tenths.size, i => rounded[i].to_int() != tenths[i].floor_div(10))
  for i, raised in tenths {
    for j, other in tenths {
      if not went_up[i] or went_up[j] { continue }
      expect (raised.floor_mod(10), j) > (other.floor_mod(10), i)
    }
  }
}
