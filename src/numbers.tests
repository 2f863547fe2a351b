type SmallNumber = Int where 1 <= it <= 12

test "it agrees with a plain set of numbers" (arrivals: List<SmallNumber>) {
  var received = Received.new(), plain = Set<Int>()
  for number in arrivals {
    received.add(number)
    plain.add(number)

    for last in 0..=13 {
      expect received.has(last) == plain.has(last)
      missing = List.filled_by(last, i => i + 1).filter(each => not plain.has(each))
      expect (received.first_missing(last) else 0) == (missing.first() else 0)
    }
  }
}

test "a backlog that arrives backward leaves no gaps" {
  var received = Received.new()
  for number in reverse 1..2_000 {
    received.add(number)
    expect not received.has_too_many_gaps()
  }

  expect received.gaps.is_empty() and received.highest == 1_999
}

test "the highest number can arrive first" {
  var received = Received.new()
  received.add(max_number)
  expect received.has(max_number) and received.first_missing(max_number) == 1
}

test "a thousand gaps are allowed, and no more" {
  var received = Received.new()
  for i in 1..=1_000 { received.add(2 * i) }
  expect not received.has_too_many_gaps()

  received.add(2_002)
  expect received.has_too_many_gaps()
}
