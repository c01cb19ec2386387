import ./changes
import ./example { plant_pot }
import ./helpers {
  Sketch, brimful, cascade, every_chain, patent_of, scattered, tangle, thicket, up_to,
}
import ./patent { Claim, Feature }

fn compare_with_model(patent: Patent) {
  found = survey(patent)
  for number in patent.claim_numbers() {
    chains = every_chain(patent, number)
    if chains.size <= 12 { expect found[number].map(it => it.chain) == chains }
    for coverage in Coverage.all {
      expected = chains.count(chain => verdict.judge(patent, chain).coverage() == coverage)
      expect total(with_coverage(found[number], coverage)) == expected
    }
  }
}

test "it counts what judging each chain in turn would" (sketches: List<Sketch>) {
  compare_with_model(patent_of(sketches))
}

test "it does so when the numbers have gaps, and are stored out of order" (sketches: List<Sketch>) {
  compare_with_model(scattered(sketches))
}

test "it does so when every claim depends on any preceding one" (wires: [u8; 8]) {
  compare_with_model(patent_of(wires.map(bits => Sketch { parents: 255, features: [bits] })))
}

test "a claim whose alternatives differ has no coverage as a whole" {
  found = survey(plant_pot)
  expect found[5].map(it => it.outcome.coverage()) == [:single, :combined]
  expect agreed_coverage(found[5]) is none
  expect agreed_coverage(found[2]) == :single
}

test "one covered chain among hundreds of millions is found" {
  // D1 has only the first and last claims' features, and D2 has those between.
  patent = cascade(2, List.filled_by(30, index => if index is 0 | 29 { [1] } else { [2] }))
  last = survey(patent)[30]
  expect total(last) == 268_435_456
  expect with_coverage(last, :single).map(it => (it.chain, it.count)) == [([1, 30], 1)]
}

test "a count stops at its limit" {
  expect total(survey(cascade(1, List.filled(100, [1])))[100]) == most_counted
}

test "it gives up on a tangle that would hang the page" {
  expect survey(tangle()) fails TooTangled {}
}

test "the worst that eleven documents can do is still judged" {
  var patent = thicket(11)
  patent.put_claim(13, Claim {})
  patent.put_claim(14, Claim { features: [Feature { text: "a new part" }] })
  patent.put_claim(15, Claim { parents: Set.of(up_to(14)) })
  last = survey(patent)[15]
  expect Coverage.all.map(it => (it.name, with_coverage(last, it).size))
    == [("single", 2047), ("combined", 1), ("unfound", 1), ("blank", 1)]
}

test "a claim may have 2,100 different outcomes, and no more" {
  expect survey(brimful())[20].size == 2100
  expect survey(changes.after(brimful(), :link(1, 20))) fails TooTangled {}
}

test "twelve documents can make a tangle below a claim that has no features to cover" {
  var patent = tangle()
  patent.put_claim(1, Claim {})
  expect survey(patent) fails TooTangled {}
}

test "every chain can be selected" (sketches: List<Sketch>) {
  patent = patent_of(sketches)
  for number in patent.claim_numbers() {
    for chain in every_chain(patent, number) {
      expect expansion.chain_to(patent, number, chain) == chain
    }
  }
}
