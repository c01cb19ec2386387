import ./example { plant_pot }
import ./helpers { Sketch, cascade, patent_of }

test "a document that has only a claim's own features lacks what it inherits" {
  comparison = compare(plant_pot, 3, [1, 4])
  expect comparison.disclosed == [false, false, false, true, true] and comparison.found == 2
  expect comparison.lacking.map(it => it.label()) == ["1.1", "1.2", "1.3"]
  expect not comparison.has_everything
}

test "a document lacks nothing of a claim with no features, but doesn't cover it" {
  patent = patent_of([Sketch { parents: 0, features: [] }, Sketch { parents: 1, features: [1] }])
  expect compare(patent, 1, [1])
    == Comparison { disclosed: [], found: 0, lacking: [], has_everything: false }
  expect extent_of(survey(patent), 1) == Extent { wholly: [2], partly: [] }
}

test "one covered chain among hundreds of millions counts as some alternatives" {
  patent = cascade(2, List.filled_by(30, index => if index is 0 | 29 { [1] } else { [2] }))
  expect extent_of(survey(patent), 1) == Extent { wholly: [1], partly: [30] }
  expect extent_of(survey(patent), 2) == Extent { wholly: [], partly: [] }
}
