import ./example { plant_pot }
import ./helpers { Sketch, every_chain, scattered }

fn parents(patent: Patent, number: Number) -> List<Number> {
  patent.claims[number].parents.keys().sorted()
}

// The words of each of a claim's alternatives, with all that it inherits.
fn readings(patent: Patent, chains: [List<Number>]) -> Set<List<Text>> {
  Set.of(chains.map(chain => chain.flat_map(it => patent.claims[it].features).map(it => it.text)))
}

test "a claim reads as it did, less the deleted claim's features" (sketches: List<Sketch>) {
  was = scattered(sketches)
  for gone, content in was.claims {
    if content.parents.is_empty() { continue }
    now = after(was, :delete_claim(gone))
    expect now.claim_numbers() == was.claim_numbers().filter(it => it != gone)
    for number, _ in now.claims {
      shortened = every_chain(was, number).map(chain => chain.filter(it => it != gone))
      expect readings(now, every_chain(now, number)) == readings(was, shortened)
    }
  }
}

test "every claim reads as it did once another is renumbered" (
  sketches: List<Sketch>,
  is_later: Bool,
) {
  was = scattered(sketches)
  for former, content in was.claims {
    moved = Number(if is_later { former + 5 } else { former - 5 })
    now = after(was, :revise_claim(former, moved, content))
    for number, _ in was.claims {
      chains = every_chain(now, if number == former { moved } else { number })
      expect readings(now, chains) == readings(was, every_chain(was, number))
    }

    expect after(now, :revise_claim(moved, former, content)) == was
  }
}

test "a deleted claim's children go on inheriting from its parents" {
  patent = after(plant_pot, :delete_claim(3))
  expect not patent.claims.has(3)
  expect parents(patent, 5) == [1, 2] and parents(patent, 6) == [1]
}

test "deleting an independent claim ends the alternatives that began with it" {
  patent = after(after(plant_pot, :unlink(1, 3)), :delete_claim(3))
  expect parents(patent, 5) == [2] and parents(patent, 6).is_empty()
}

test "added claims may depend on those before them, but can't share a number" {
  child = Claim { parents: Set.of([10]) }
  expect after(plant_pot, :add_claims([(10, Claim {}), (11, child)])).children(10) == [11]
  too_soon = Change.add_claims([(11, child), (10, Claim {})])
  expect after(plant_pot, too_soon) fails Refusal.no_such_parent(10, 11)
  expect after(plant_pot, :add_claims([(10, Claim {}), (10, Claim {})])) fails Refusal.number_taken(
    10
  )
}

test "a renumbered claim keeps its children and its wires" {
  with_gap = after(plant_pot, :delete_claim(6))
  patent = after(with_gap, :revise_claim(4, 6, plant_pot.claims[4]))
  expect patent.claim_numbers() == [1, 2, 3, 5, 6, 7, 8, 9]
  expect patent.claims[6] == plant_pot.claims[4] and patent.children(6) == [7, 9]
}

test "a claim can't take another's number, or move past its children" {
  content = plant_pot.claims[4]
  expect after(plant_pot, :revise_claim(4, 5, content)) fails Refusal.number_taken(5)
  expect after(plant_pot, :add_claims([(4, Claim {})])) fails Refusal.number_taken(4)
  expect after(plant_pot, :revise_claim(4, 10, content)) fails Refusal.parent_not_earlier(10, 7)
}

test "a link adds an alternative, and can't close a loop" {
  linked = after(plant_pot, :link(2, 9))
  expect parents(linked, 9) == [2, 4]
  expect after(linked, :unlink(2, 9)) == plant_pot
  expect after(plant_pot, :link(9, 1)) fails Refusal.parent_not_earlier(9, 1)
}

test "wiring twice keeps the passage, and a passage alone makes no wire" {
  float = Place { claim: 2, index: 0 }
  expect after(plant_pot, :wire(1, float)) == plant_pot
  expect after(plant_pot, :cite(2, float, "page 1")) == plant_pot
  expect after(after(plant_pot, :wire(2, float)), :unwire(2, float)) == plant_pot
}

test "a wire needs a document at one end and a feature at the other" {
  expect after(plant_pot, :wire(5, Place { claim: 2, index: 0 })) fails Refusal.no_such_document
  expect after(plant_pot, :wire(1, Place { claim: 2, index: 1 })) fails Refusal.no_such_feature
}

test "deleting a document leaves the other documents' wires" {
  patent = after(plant_pot, :delete_document(2))
  expect patent.claims[1].features[0].wires == Map.of_pairs([(1, "fig. 1"), (4, "fig. 2")])
}

test "the main document has to exist, and doesn't outlast its deletion" {
  expect after(plant_pot, :set_main(5)) fails Refusal.no_such_document
  patent = after(plant_pot, :set_main(4))
  expect after(patent, :set_main(none)) == plant_pot
  expect after(patent, :put_document(4, Document { title: "Moreau et al." })).main_document == 4
  expect after(patent, :delete_document(3)).main_document == 4
  expect after(patent, :delete_document(4)) == after(plant_pot, :delete_document(4))
}

expect next_number([]) == 1 and next_number([4, 2]) == 5 and next_number([1, 9999]) == 2
