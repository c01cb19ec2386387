import ./patent { Claim, Document, Feature, Number, Patent }

// A claim to generate. The bits of `parents` choose among the first eight claims, and those of each
// feature choose among three documents.
pub data Sketch { parents: u8, features: List<u8> }

pub fn patent_of(sketches: [Sketch]) -> Patent {
  var patent = with_documents(3)
  for index, sketch in sketches[..min(sketches.size, 9)] {
    features =
      sketch.features[..min(sketch.features.size, 3)].map(bits => wired_to(numbers_in(bits, 3)))
    parents = Set.of(numbers_in(sketch.parents, index))
    patent.put_claim(index + 1, Claim { parents, features })
  }

  patent
}

// Claims that each have one feature, with the given wires, and depend on any preceding claim.
pub fn cascade(document_count: Int, wires: [List<Number>]) -> Patent {
  var patent = with_documents(document_count)
  for index, documents in wires {
    patent.put_claim(index + 1, Claim {
      parents: Set.of(up_to(index)),
      features: [wired_to(documents)],
    })
  }

  patent
}

// Twelve documents, each of which lacks the feature of a different dependent claim.
pub fn tangle() -> Patent {
  cascade(12, List.filled_by(14, index => up_to(12).filter(document => document != index)))
}

pub fn up_to(last: Int) -> List<Number> { List.filled_by(last, index => Number(index + 1)) }

fn with_documents(count: Int) -> Patent {
  var patent = Patent()
  for number in up_to(count) {
    patent.put_document(number, Document { title: "Paper {number}" })
  }

  patent
}

fn wired_to(documents: [Number]) -> Feature {
  Feature { text: "a part", wires: Map.of(documents, document => (document, "")) }
}

fn numbers_in(bits: Int, last: Int) -> List<Number> {
  up_to(last).filter(number => (bits >> (number - 1)) & 1 == 1)
}
