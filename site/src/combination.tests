// The documents among D1 to D6 whose bits are set.
type Choice = Int where 1 <= it < 64

fn documents_in(choice: Int) -> List<Number> {
  all: List<Number> = [1, 2, 3, 4, 5, 6]
  all.filter(document => (choice >> (document - 1)) & 1 == 1)
}

fn is_enough(documents: [Number], needs: [List<Number>]) -> Bool {
  needs.all(need => need.any(it => documents.has(it)))
}

test "the document that discloses most isn't always in the smallest combination" {
  expect choose([[1, 2], [1, 2], [2], [1, 3], [1, 3], [3]]) == [2, 3]
}

test "a combination may need more documents than are searched" {
  expect choose([[6], [5], [4], [3], [1, 2], [2]]) == [2, 3, 4, 5, 6]
}

test "no smaller set of documents would do" (choices: List<Choice>) {
  needs = choices.map(choice => documents_in(choice))
  chosen = choose(needs)
  expect is_enough(chosen, needs)
  for choice in 0..64 {
    other = documents_in(choice)
    if other.size <= most_searched and is_enough(other, needs) { expect chosen.size <= other.size }
  }
}

// D7 to D10 each have a feature to themselves, which takes the answer past those that are searched.
test "a large combination falls short without any one of its documents" (choices: List<Choice>) {
  needs = choices.map(choice => documents_in(choice)) + [[7], [8], [9], [10]]
  chosen = choose(needs)
  expect is_enough(chosen, needs)
  for at in 0..chosen.size { expect not is_enough(chosen[..at] + chosen[at + 1..], needs) }
}

test "the main document comes first, even if fewer would do without it" {
  expect choose_from(4, [[4], [4], [1, 3], [2, 3]]) == [4, 3]
  expect choose_from(4, [[1, 4], [1, 2], [1, 3], [5]]) == [4, 2, 3, 5]
}

test "of the choices that are equally few, it takes one that needs the main document" {
  expect choose_from(4, [[1, 4], [1, 2], [3]]) == [4, 2, 3]
  expect choose_from(4, [[2, 4], [1, 2], [3]]) == [4, 1, 3]
}

test "a main document that could add nothing is left out" {
  expect choose_from(3, [[1], [2]]) == [1, 2]
  expect choose_from(3, [[1, 3], [2, 3], [1], [2]]) == [1, 2]
}

test "three others are found, though reserving the main document's rarest feature takes four" {
  expect choose_from(9, [[1, 9], [7, 8, 9], [1, 2], [1, 3], [4], [5]]) == [9, 1, 4, 5]
}

fn needs_each(documents: [Number], needs: [List<Number>]) -> Bool {
  is_enough(documents, needs)
    and documents.all(gone => not is_enough(documents.filter(it => it != gone), needs))
}

// The slow model tries every set of D1 to D6, along with the `extra` documents, which each have a
// feature to themselves.
fn compare_with_model(main: Number, choices: [Choice], extra: [Number]) {
  needs = choices.map(choice => documents_in(choice)) + extra.map(it => [it])
  allowed = List
    .filled_by(64, choice => documents_in(choice) + extra)
    .filter(documents => documents.has(main) and needs_each(documents, needs))
  chosen = choose_from(main, needs)
  if allowed.min_by(documents => documents.size) is some(fewest) {
    expect chosen[0] == main and chosen[1..] == chosen[1..].sorted()
    expect allowed.has(chosen.sorted())
    if fewest.size - 1 <= 3 { expect chosen.size == fewest.size }
  } else {
    expect chosen == choose(needs)
  }
}

test "it adds the fewest others that leave the main document needed" (choices: List<Choice>) {
  for main in documents_in(63) {
    for extra_count in 0..=3 {
      compare_with_model(main, choices, List.filled_by(extra_count, at => Number(7 + at)))
    }
  }
}

// A feature that only two documents have makes for larger combinations, and more ties.
test "it does so when each feature has just one or two documents" (pairs: [(u8, u8); 6]) {
  choices = pairs.map(((one, other)) => Choice((1 << Int(one % 6)) | (1 << Int(other % 6))))
  for main in documents_in(63) { compare_with_model(main, choices, []) }
}
