fn in_dollars(amounts: [Int]) -> List<Int> {
  rounded = round_parts(amounts.map(amount => Integer.from_int(amount)))
  rounded.map(amount => amount.to_int() else panic("it's small"))
}

test "half a dollar goes away from zero, and 0 has no sign" {
  amounts = [0, 49, -49, 50, -50, 149, -149, 250, -250, -102_000]
  expect amounts.map(amount => signed_text(nearest(Integer.from_int(amount)))).join(" ")
    == "0 0 0 +1 -1 +1 -1 +3 -3 -1020"
}

test "parts that add up anyway are each the nearest dollar" {
  expect in_dollars([0, 0, -23_325, 31_100]) == [0, 0, -233, 311]
  expect in_dollars([-50, 50]) == [-1, 1]
  expect in_dollars([]) == []
}

test "otherwise the closest to a half goes the other way, and a tie favors the earliest" {
  expect in_dollars([0, -130, -140, 0]) == [0, -1, -2, 0]
  expect in_dollars([0, 170, 160, 0]) == [0, 2, 1, 0]
  expect in_dollars([-250, -250]) == [-2, -3]
  expect in_dollars([250, 250]) == [3, 2]
  expect in_dollars([-50, -50, 50, 1000]) == [0, -1, 1, 10]
  expect in_dollars([40, 40, 40, 40]) == [1, 1, 0, 0]
}

// Whole dimes often end in a half, or tie.
test "the parts add up, with as few as possible away from their nearest dollar" (dimes: List<i8>) {
  parts = dimes.map(each => Int(each) * 10)
  rounded = in_dollars(parts)
  expect F64(rounded.sum()) == (F64(parts.sum()) / 100.0).round()
  moves = List.filled_by(parts.size, i => F64(rounded[i]) - (F64(parts[i]) / 100.0).round())
  expect F64(moves.count(move => move != 0.0)) == moves.sum().abs()
  for i, part in parts { expect (rounded[i] * 100 - part).abs() < 100 }
}
