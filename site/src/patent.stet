// The claims under examination, the earlier documents, and the wires between them.
import json { Json }

pub const max_number = 9999

// The number of a claim, or of a document, which is cited as D1, D2 and so on.
pub type Number = Int where 1 <= it <= max_number, "Use a whole number from 1 to 9999."

// `wires` has each document that discloses the feature, and the passage where it does, if noted.
// It `is_new` if the last amendment brought in its words, so that it needs a fresh search.
pub data Feature { text: Text, wires: Map<Number, Text> = Map(), is_new: Bool = false }

// The parents are alternatives, as in "the pot of claim 2 or 3".
pub data Claim { title: Text = "", parents: Set<Number> = Set(), features: List<Feature> = [] }

pub data Document { title: Text, reference: Text = "" }

pub type Refusal =
  | no_such_claim(Number)
  | no_such_parent(parent: Number, child: Number)
  | no_such_feature
  | no_such_document
  | parent_not_earlier(parent: Number, child: Number)
  | has_dependents(Number)
  | number_taken(Number)

pub fn Refusal.reason(self) -> Text {
  match self {
    :no_such_claim(number) => "There is no claim {number}."
    :no_such_parent(parent, child) =>
      "Claim {child} depends on claim {parent}, but there is no claim {parent}."
    :no_such_feature => "That feature has been removed."
    :no_such_document => "That document has been removed."
    :parent_not_earlier(parent, child) if parent == child => "Claim {child} can't depend on itself."
    :parent_not_earlier(parent, child) =>
      "Claim {child} can't depend on claim {parent}, which comes after it."
    :has_dependents(number) => "Other claims still depend on claim {number}."
    :number_taken(number) => "There is already a claim {number}."
  }
}

// The first three fields have no defaults, or any JSON object would be read as an empty patent.
pub type Patent {
  pub title: Text,
  pub readonly claims: Map<Number, Claim>,
  pub readonly documents: Map<Number, Document>,
  pub readonly main_document: Number? = none,  // The one that combinations start from.
}
  // A claim depends only on earlier claims that exist, so no chain of parents loops or breaks off.
  claim every number, claim in @claims {
    every parent in claim.parents { parent < number and @claims.has(parent) }
  }
  // No wire outlives its document, so a new document that reuses a number inherits none.
  claim every _, claim in @claims {
    every feature in claim.features {
      every document, _ in feature.wires { @documents.has(document) }
    }
  }
  // Nor does it inherit being the main document.
  claim if @main_document is some(main) { @documents.has(main) }

pub Feature is Json
pub Claim is Json
pub Document is Json
pub Patent is Json

pub fn Patent.new(title: Str = "") -> Patent { Patent { title, claims: Map(), documents: Map() } }

pub fn Patent.without_claims(self) -> Patent { Patent { ..self, claims: Map() } }

pub fn Patent.claim_numbers(self) -> List<Number> {
  claim result.strictly_sorted((a, b) => a < b)

  @claims.keys().sorted()
}

pub fn Patent.document_numbers(self) -> List<Number> {
  claim result.strictly_sorted((a, b) => a < b)

  @documents.keys().sorted()
}

// The claims that name this one as a parent.
pub fn Patent.children(self, parent: Number) -> List<Number> {
  claim every number: Number {
    result.has(number) == (@claims.has(number) and @claims[number].parents.has(parent))
  }

  @claim_numbers().filter(number => @claims[number].parents.has(parent))
}

// The claim's parents are earlier claims of the patent, and its wires run from its documents.
pub spec fn fits(patent: Patent, number: Number, content: Claim) -> Bool {
  (every parent in content.parents { parent < number and patent.claims.has(parent) })
    and (every feature in content.features {
      every document, _ in feature.wires { patent.documents.has(document) }
    })
}

pub spec fn holds(patent: Patent, number: Number, content: Claim) -> Bool {
  patent.claims.has(number) and identical(patent.claims[number], content)
}

pub spec fn differs_only_in_claim(was: Patent, now: Patent, number: Number) -> Bool {
  now.title == was.title
    and identical(now.documents, was.documents)
    and now.main_document == was.main_document
    and (every other: Number {
      other == number or identical(now.claims.get(other), was.claims.get(other))
    })
}

// Adds a claim, or replaces the one that has this number.
pub fn Patent.put_claim(edit self, number: Number, content: Claim) {
  claim succeeds == fits(old self, number, content)
  claim if fails { identical(self, old self) } else { holds(self, number, content) }
  claim differs_only_in_claim(old self, self, number)

  for parent in content.parents {
    if parent >= number { fail Refusal.parent_not_earlier(parent, number) }
    if not @claims.has(parent) { fail Refusal.no_such_parent(parent, number) }
  }

  if content.features.any(feature => feature.wires.any((cited, _) => not @documents.has(cited))) {
    fail Refusal.no_such_document
  }

  @claims[number] = content
}

pub fn Patent.remove_claim(edit self, number: Number) {
  claim fails == any _, claim in old @claims { claim.parents.has(number) }
  claim if fails { identical(self, old self) } else { not @claims.has(number) }
  claim differs_only_in_claim(old self, self, number)

  if @claims.any((_, claim) => claim.parents.has(number)) { fail Refusal.has_dependents(number) }
  @claims.swap_remove(number)
}

pub spec fn keeps_other_documents(was: Patent, now: Patent, number: Number) -> Bool {
  every other: Number {
    other == number or now.documents.get(other) == was.documents.get(other)
  }
}

// The feature has the same words and mark, and every other document's wire with its passage.
pub spec fn differs_only_in_wire(was: Feature, now: Feature, document: Number) -> Bool {
  now.text == was.text
    and now.is_new == was.is_new
    and (every other: Number {
      other == document or now.wires.get(other) == was.wires.get(other)
    })
}

// It has the same claims, which have lost this document's wires and nothing else.
pub spec fn loses_only_wires(was: Patent, now: Patent, document: Number) -> Bool {
  (every number: Number { now.claims.has(number) == was.claims.has(number) })
    and (every number, claim in now.claims { is_unwired(was.claims[number], claim, document) })
}

spec fn is_unwired(was: Claim, now: Claim, document: Number) -> Bool {
  now.title == was.title
    and identical(now.parents, was.parents)
    and now.features.size == was.features.size
    and (every index, feature in now.features {
      not feature.wires.has(document)
        and differs_only_in_wire(was.features[index], feature, document)
    })
}

// Adds a document, or renames the one that has this number.
pub fn Patent.put_document(edit self, number: Number, document: Document) {
  claim @documents.get(number) == document and keeps_other_documents(old self, self, number)
  claim @title == old @title and identical(@claims, old @claims)
  claim @main_document == old @main_document

  @documents[number] = document
}

pub fn Patent.set_main(edit self, main: Number?) {
  claim fails == (main is some(number) and not (old @documents).has(number))
  claim identical(self, if fails { old self } else { Patent { ..old self, main_document: main } })

  if main is some(number) and not @documents.has(number) { fail Refusal.no_such_document }
  @main_document = main
}

pub spec fn main_without(patent: Patent, document: Number) -> Number? {
  if patent.main_document == document { none } else { patent.main_document }
}

// Removes a document, and every wire that runs from it. If it was the main one, there's now none.
pub fn Patent.remove_document(edit self, document: Number) {
  claim not @documents.has(document) and keeps_other_documents(old self, self, document)
  claim @title == old @title and loses_only_wires(old self, self, document)
  claim @main_document == main_without(old self, document)

  var unwired = Map<Number, Claim>()
  for number, claim in @claims {
    invariant every done: Number {
      unwired.has(done) == (@claims.has(done) and not _rest.has(done))
    }

    invariant every done, kept in unwired { is_unwired(@claims[done], kept, document) }

    unwired[number] = claim.without_document(document)
  }

  @claims = unwired
  if @main_document == document { @main_document = none }
  @documents.swap_remove(document)
}

fn Claim.without_document(self, document: Number) -> Claim {
  claim is_unwired(self, result, document)

  features = @features.map(feature => {
    Feature { ..feature, wires: feature.wires.filter((cited, _) => cited != document) }
  })

  Claim { ..self, features }
}
