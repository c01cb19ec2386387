import ./changes
import ./example { plant_pot }
import ./patent { Claim, Document }

test "each document that has every feature is named" {
  expect judge(plant_pot, [1]) == :single([1, 2])
  expect judge(plant_pot, [1, 3]) == :single([2])
}

test "a document that has only a claim's own features doesn't cover it" {
  expect judge(plant_pot, [1, 4]) == :combined([1, 3])
  expect judge(plant_pot, [1, 4, 7]) == :combined([1, 3, 4])
}

test "the alternatives of claim 5 get different verdicts" {
  expect judge(plant_pot, [1, 2, 5]) == :single([1])
  expect judge(plant_pot, [1, 3, 5]) == :combined([1, 2])
}

test "a combination starts from the main document" {
  patent = changes.after(plant_pot, :set_main(2))
  expect judge(patent, [1, 4]) == :combined([2, 3])
  expect judge(patent, [1, 3, 5]) == :combined([2, 1])
  expect judge(patent, [1, 4, 7]) == :combined([2, 3, 4])
  expect judge(patent, [1]) == :single([1, 2]) and judge(patent, [1, 2]) == :single([1])
}

test "the main document is named only for the claims whose combinations can need it" {
  patent = changes.after(plant_pot, :set_main(4))
  expect judge(patent, [1, 4, 7]) == :combined([4, 1, 3])
  expect judge(patent, [1, 4]) == :combined([1, 3])
  expect judge(changes.after(plant_pot, :set_main(3)), [1, 3, 5]) == :combined([1, 2])
}

test "one feature without a wire leaves a claim uncovered" {
  expect judge(plant_pot, [1, 4, 9]) == :unfound([Place { claim: 9, index: 1 }])
}

test "no document covers a claim that has no features" {
  var patent = Patent()
  patent.put_document(1, Document { title: "Anything" })
  patent.put_claim(1, Claim {})
  expect judge(patent, [1]) == :blank
}
