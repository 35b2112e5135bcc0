test "a hint that calls off a later marriage says which" {
  var plan = Plan()
  plan.marry(9, :fopp)
  advice = Advice { marriage: 3, spouse: :fopp, successor: :elder }
  expect explain(advice, plan).contains("generation IX")
}
