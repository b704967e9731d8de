test "a firm has 8 businesses and 40 people, whose names all differ" (seed: u32) {
  var rng = random.new(seed)
  returns = draw(edit rng).returns
  expect returns.count(item => item.is_business()) == 8
  expect Set.of(returns.map(item => item.client)).size == 48
  expect returns.all(item => item.needs.all(need => returns[need].is_business()))
}
