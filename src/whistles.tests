expect [0, 7, 8, 15, 16, 31].map(distance => delay(distance)) == [1, 1, 2, 2, 3, 4]

test "a whistle is heard once, on the turn that it's due" {
  var air = Air(5)
  expect air.blow(:high, 1, 16) == 4
  expect air.deliver(3).is_empty()
  expect air.deliver(4) == [:high]
  expect air.deliver(5).is_empty()
}

test "two whistles that are due on the same turn are heard in the order blown" {
  var air = Air(5)
  expect air.blow(:low, 1, 24) == 5
  expect air.blow(:rise, 2, 23) == 5
  expect air.deliver(4).is_empty()
  expect air.deliver(5) == [:low, :rise]
}

test "a whistle over the allowance is never heard" {
  var air = Air(1)
  expect air.blow(:low, 1, 0) == 2
  expect air.blow(:fall, 2, 0) is none
  expect air.deliver(99) == [:low]
}
