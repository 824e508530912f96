test "a difference is the share that has to move, whatever the amounts" {
  expect difference([1.0, 3.0], [100.0, 300.0]) == 0
  expect difference([1.0, 3.0], [2.0, 2.0]) == 25
  expect difference([1.0, 0.0], [0.0, 9.0]) == 100
}
