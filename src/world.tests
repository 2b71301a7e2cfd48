fn link(cause: Variable, outcome: Variable, strength: Strength) -> Link {
  Link { cause, outcome, strength }
}

test "an effect adds up every chain, and never runs backward" {
  links = [link("b", "c", -50), link("a", "b", 80), link("a", "c", 10)]
  world = World { variables: ["a", "b", "c", "d"], links }
  expect world.effect("a", "b") == 80
  expect world.effect("a", "c") == -30
  expect world.effect("b", "c") == -50
  expect world.effect("b", "a") == 0
  expect world.effect("a", "d") == 0
}

test "loops, repeats and unknown variables are refused" {
  expect is_well_formed(["a", "b"], [])
  expect not is_well_formed(["a"], [])
  expect not is_well_formed(["a", "a"], [])
  expect not is_well_formed(["a", "b"], [link("b", "a", 50)])
  expect not is_well_formed(["a", "b"], [link("a", "a", 50)])
  expect not is_well_formed(["a", "b"], [link("a", "c", 50)])
  expect not is_well_formed(["a", "b"], [link("a", "b", 50), link("a", "b", 20)])
}

test "an invented world has something to find" (count: VariableCount, seed: u64) {
  var rng = random.new(seed)
  world = invent(count, edit rng)
  expect world.variables.size == count
  expect world.links.any(link => world.effect(link.cause, link.outcome) != 0)
}

test "the largest effect can be measured" {
  variables = List.filled_by<Variable>(12, i => "v{i}")
  var links = List<Link>(), rng = random.new(1)
  for end in 0..12 {
    for start in 0..end { links.push(link(variables[start], variables[end], 100)) }
  }

  effect = World { variables, links }.effect("v0", "v11")
  expect effect == 102_400
  expect (Int(measure(effect, edit rng)) - effect).abs() <= 594
}

test "noise has a mean of 0 and a standard deviation of 100" {
  var rng = random.new(1)
  errors = List.filled_by(40_000, _ => Int(measure(30, edit rng)) - 30)
  expect errors.sum().abs() < 2 * errors.size
  expect 98 * 98 < errors.sum(error => error * error) / errors.size < 102 * 102
}
