// The documents among D1 to D6 whose bits are set.
type Choice = Int where 1 <= it < 64

fn documents_in(choice: Int) -> List<Number> {
  all: List<Number> = [1, 2, 3, 4, 5, 6]
  all.filter(document => (choice >> (document - 1)) & 1 == 1)
}

fn is_enough(documents: [Number], needs: [List<Number>]) -> Bool {
  needs.all(sources => sources.any(source => documents.has(source)))
}

test "the document that discloses most isn't always in the smallest combination" {
  expect choose([[1, 2], [1, 2], [2], [1, 3], [1, 3], [3]]) == [2, 3]
}

test "a combination may need more documents than are searched" {
  expect choose([[6], [5], [4], [3], [1, 2], [2]]) == [2, 3, 4, 5, 6]
}

test "no smaller set of documents would do" (choices: List<Choice>) {
  needs = choices.map(choice => documents_in(choice))
  chosen = choose(needs)
  expect is_enough(chosen, needs)
  for choice in 0..64 {
    other = documents_in(choice)
    if other.size <= most_searched and is_enough(other, needs) { expect chosen.size <= other.size }
  }
}

// D7 to D10 each have a feature to themselves, which takes the answer past those that are searched.
test "a large combination falls short without any one of its documents" (choices: List<Choice>) {
  needs = choices.map(choice => documents_in(choice)) + [[7], [8], [9], [10]]
  chosen = choose(needs)
  expect is_enough(chosen, needs)
  for at in 0..chosen.size { expect not is_enough(chosen[..at] + chosen[at + 1..], needs) }
}
