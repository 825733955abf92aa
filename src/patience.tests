test "a stop that costs too much is refused, until quiet ones have saved enough for it" {
  var patience = Patience { steps: 10 }
  expect not patience.pay(own: 2, passing: 13) and patience.steps == 10
  expect patience.pay(own: 2, passing: 0) and patience.steps == 18
  expect patience.pay(own: 2, passing: 13) and patience.steps == 0
}
