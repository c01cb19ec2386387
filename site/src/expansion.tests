import ./example { plant_pot }

fn labels(chain: [Number]) -> List<Text> { expand(plant_pot, chain).map(place => place.label()) }

test "claim 9 includes all of claims 4 and 1, and nothing from their other children" {
  expect chain_to(plant_pot, 9, []) == [1, 4, 9]
  expect labels([1, 4, 9]) == ["1.1", "1.2", "1.3", "4.1", "4.2", "9.1", "9.2"]
}

test "each alternative of claim 5 has just one of its parents" {
  expect labels(chain_to(plant_pot, 5, [])) == ["1.1", "1.2", "1.3", "2.1", "5.1"]
  expect labels(chain_to(plant_pot, 5, [3])) == ["1.1", "1.2", "1.3", "3.1", "5.1"]
}

test "a preference for a claim that isn't a parent is ignored" {
  expect chain_to(plant_pot, 5, [1, 4, 5]) == [1, 2, 5]
}
