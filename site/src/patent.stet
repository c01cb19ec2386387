// The claims under examination, the earlier documents, and the wires between them.
import json { Json }

pub const max_number = 9999

// The number of a claim, or of a document, which is cited as D1, D2 and so on.
pub type Number = Int where 1 <= it <= max_number, "Use a whole number from 1 to 9999."

// `wires` has each document that discloses the feature, and the passage where it does, if noted.
pub data Feature { text: Text, wires: Map<Number, Text> = Map() }

// The parents are alternatives, as in "the pot of claim 2 or 3".
pub data Claim { title: Text = "", parents: Set<Number> = Set(), features: List<Feature> = [] }

pub data Document { title: Text, reference: Text = "" }

pub type Refusal =
  | no_such_claim(Number)
  | no_such_feature
  | no_such_document
  | parent_not_earlier(parent: Number, child: Number)
  | has_dependents(Number)
  | number_taken(Number)

pub fn Refusal.reason(self) -> Text {
  match self {
    :no_such_claim(number) => "There is no claim {number}."
    :no_such_feature => "That feature has been removed."
    :no_such_document => "That document has been removed."
    :parent_not_earlier(parent, child) if parent == child => "A claim can't depend on itself."
    :parent_not_earlier(parent, child) =>
      "Claim {child} can't depend on claim {parent}, which comes after it."
    :has_dependents(number) => "Other claims still depend on claim {number}."
    :number_taken(number) => "There is already a claim {number}."
  }
}

// The fields have no defaults, or any JSON object would be read as an empty patent.
pub type Patent {
  pub title: Text,
  pub readonly claims: Map<Number, Claim>,
  pub readonly documents: Map<Number, Document>,
}
  // A claim depends only on earlier claims that exist, so no chain of parents loops or breaks off.
  claim every number, claim in @claims {
    every parent in claim.parents { parent < number and @claims.has(parent) }
  }
  // No wire outlives its document, so a new document that reuses a number inherits none.
  claim every _, claim in @claims {
    every feature in claim.features {
      every document, _ in feature.wires { @documents.has(document) }
    }
  }

pub Feature is Json
pub Claim is Json
pub Document is Json
pub Patent is Json

pub fn Patent.new(title: Str = "") -> Patent { Patent { title, claims: Map(), documents: Map() } }

pub fn Patent.claim_numbers(self) -> List<Number> { @claims.keys().sorted() }

pub fn Patent.document_numbers(self) -> List<Number> { @documents.keys().sorted() }

// The claims that name this one as a parent.
pub fn Patent.children(self, parent: Number) -> List<Number> {
  @claim_numbers().filter(number => @claims[number].parents.has(parent))
}

// Adds a claim, or replaces the one that has this number.
pub fn Patent.put_claim(edit self, number: Number, content: Claim) {
  claim if fails { identical(self, old self) } else { @claims.get(number) == content }
  claim every other: Number {
    other == number or @claims.get(other) == (old @claims).get(other)
  }

  for parent in content.parents {
    if parent >= number { fail Refusal.parent_not_earlier(parent, number) }
    if not @claims.has(parent) { fail Refusal.no_such_claim(parent) }
  }

  if content.features.any(feature => feature.wires.any((cited, _) => not @documents.has(cited))) {
    fail Refusal.no_such_document
  }

  @claims[number] = content
}

pub fn Patent.remove_claim(edit self, number: Number) {
  claim if fails { identical(self, old self) } else { not @claims.has(number) }

  if @claims.any((_, claim) => claim.parents.has(number)) { fail Refusal.has_dependents(number) }
  @claims.swap_remove(number)
}

// Adds a document, or renames the one that has this number.
pub fn Patent.put_document(edit self, number: Number, document: Document) {
  @documents[number] = document
}

// Removes a document, and every wire that runs from it.
pub fn Patent.remove_document(edit self, document: Number) {
  claim not @documents.has(document)

  var unwired = Map<Number, Claim>()
  for number, claim in @claims {
    invariant every done: Number {
      unwired.has(done) == (@claims.has(done) and not _rest.has(done))
    }

    invariant every done, kept in unwired {
      identical(kept.parents, @claims[done].parents)
        and (every feature in kept.features {
          every cited, _ in feature.wires { cited != document and @documents.has(cited) }
        })
    }

    unwired[number] = claim.without_document(document)
  }

  @claims = unwired
  @documents.swap_remove(document)
}

fn Claim.without_document(self, document: Number) -> Claim {
  features = @features.map(feature => {
    Feature { ..feature, wires: feature.wires.filter((cited, _) => cited != document) }
  })

  Claim { ..self, features }
}
