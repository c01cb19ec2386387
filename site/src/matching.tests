import ./helpers { at, stool }
import ./patent { Claim, Document }

fn closest(number: Number, words: List<Text>) -> Number? {
  OldClaims(stool()).closest_to(number, words)
}

test "the closest claim has the most of the features, and the number only settles a tie" {
  expect closest(1, ["a bench", "a seat", "a strap"]) == 5
  expect closest(5, ["a chair", "a seat"]) == 5
  expect closest(6, ["a chair", "a seat"]) is none and closest(2, ["a chair", "a seat"]) is none
  expect closest(4, ["a back"]) == 4 and closest(4, []) == 4 and closest(6, ["a back"]) is none
  expect closest(6, ["the leg folds", "the leg folds", "a leg"]) == 2
}

test "a lone old claim isn't closest to one that shares neither its words nor its number" {
  expect OldClaims(old_claims([([], [("a", [])])])).closest_to(2, ["b"]) is none
  expect OldClaims(Patent()).closest_to(1, ["b"]) is none
}

// Each row has a claim's parents, and the words and documents of each of its features.
fn old_claims(rows: List<(List<Number>, List<(Text, List<Number>)>)>) -> Patent {
  var patent = Patent()
  for number in 1..=2 { patent.put_document(number, Document { title: "Paper" }) }
  for index, (parents, parts) in rows {
    features = parts.map(((text, cited)) => {
      Feature { text, wires: Map.of(cited, it => (it, "page {index}")) }
    })

    patent.put_claim(index + 1, Claim { parents: Set.of(parents), features })
  }

  patent
}

test "repeated words pair off in order, and a surplus takes the last" {
  earlier = OldClaims(old_claims([([], [("A  Leg", [1]), ("a seat", []), ("a leg", [2])])]))
  words: List<Text> = ["a seat", "a leg", "a leg", "a leg"]
  expect List.filled_by(4, index => earlier.search(1, words, index))
    == [at(1, 2), at(1, 1), at(1, 3), at(1, 3)].map(it => Match.found(it))
}

test "words are looked for below the closest claim before anywhere else" {
  earlier = OldClaims(old_claims([
    ([], [("a strap", [1]), ("a back", [1, 2]), ("a rim", [1])]),
    ([], [("a seat", [])]),
    ([2], [("a foot", [1]), ("a back", [2, 1])]),
    ([3], [("a strap", [2]), ("a foot", [])]),
  ]))

  expect earlier.search(2, ["a strap"], 0) == Match.found(at(4, 1))
  expect earlier.search(2, ["a rim"], 0) == Match.found(at(1, 3))
  expect earlier.search(2, ["a lid"], 0) == Match.missing

  // Matches have to agree on their documents, but not on their passages.
  expect earlier.search(none, ["a back"], 0) == Match.found(at(1, 2))
  expect earlier.search(none, ["a strap"], 0) == Match.disputed
  expect earlier.search(2, ["a foot"], 0) == Match.disputed
  expect earlier.search(3, ["a foot"], 0) == Match.found(at(3, 1))
}
