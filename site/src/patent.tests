import json

fn two_claims() -> Patent {
  var patent = Patent()
  patent.put_document(1, Document { title: "Stool" })
  seat = Feature { text: "a seat", wires: Map.of([1], document => (document, "fig. 2")) }
  patent.put_claim(1, Claim { features: [seat] })
  patent.put_claim(3, Claim { parents: Set.of([1]) })
  patent
}

test "a claim can depend only on an earlier claim that exists" {
  var patent = two_claims()
  expect patent.put_claim(1, Claim { parents: Set.of([3]) }) fails Refusal.parent_not_earlier(3, 1)
  expect patent.put_claim(3, Claim { parents: Set.of([3]) }) fails Refusal.parent_not_earlier(3, 3)
  expect patent.put_claim(3, Claim { parents: Set.of([2]) }) fails Refusal.no_such_parent(2, 3)
  expect patent.remove_claim(1) fails Refusal.has_dependents(1)
  expect patent == two_claims()
}

test "a removed document takes its wires with it" {
  var patent = two_claims()
  wired = patent.claims[1]
  patent.remove_document(1)
  expect patent.claims[1].features == [Feature { text: "a seat" }]
  expect patent.put_claim(1, wired) fails Refusal.no_such_document
}

test "removing a claim or a document that was just added leaves the rest as it was" {
  var patent = two_claims(), content = copy patent.claims[1]
  patent.put_document(2, Document { title: "Bench" })
  content.features[0].wires[2] = "page 4"
  patent.put_claim(1, content)
  patent.put_claim(2, content)
  patent.remove_claim(2)
  patent.remove_document(2)
  expect patent == two_claims()
}

test "saved text reads back, unless it has a loop or a loose wire" {
  text = json.encode(two_claims())
  expect json.try_decode<Patent>(text) == two_claims()
  expect json.try_decode<Patent>(text.replace(`"parents":[]`, `"parents":[3]`)) is none
  expect json.try_decode<Patent>(text.replace(`[1,"fig. 2"]`, `[2,"fig. 2"]`)) is none
}

test "saved text keeps its main document, and is refused if there's no such document" {
  var patent = two_claims()
  patent.set_main(1)
  text = json.encode(patent)
  expect json.try_decode<Patent>(text) == patent
  expect json.try_decode<Patent>(text.replace(`"main_document":1`, `"main_document":2`)) is none
}
