// Everything that a person can do to a patent. Each change is one step for Undo.
import ./expansion { Place }
import ./patent { Claim, Document, Feature, Number, Patent, Refusal, max_number }

pub type Change =
  | replace(Patent)
  | retitle(Text)
  | add_claims(List<(Number, Claim)>)
  | revise_claim(was: Number, number: Number, content: Claim)
  | delete_claim(Number)
  | link(parent: Number, child: Number)
  | unlink(parent: Number, child: Number)
  | put_document(Number, Document)
  | delete_document(Number)
  | wire(document: Number, place: Place)
  | unwire(document: Number, place: Place)
  | cite(document: Number, place: Place, passage: Text)

// This returns a new patent, so a change that's refused halfway leaves nothing half done.
pub fn after(take patent: Patent, change: Change) -> Patent {
  match change {
    :replace(other) => patent = other
    :retitle(title) => patent.title = title
    :add_claims(claims) => for (number, content) in claims {
      add_claim(edit patent, number, content)
    }
    :revise_claim(was, number, content) => revise_claim(edit patent, was, number, content)
    :delete_claim(number) => hand_over(edit patent, number, claim_at(patent, number).parents.keys())
    :link(parent, child) => edit_claim(edit patent, child, it => { it.parents.add(parent) })
    :unlink(parent, child) =>
      edit_claim(edit patent, child, it => { it.parents.swap_remove(parent) })
    :put_document(number, document) => patent.put_document(number, document)
    :delete_document(number) => patent.remove_document(number)
    :wire(document, place) => edit_feature(edit patent, place, it => {
      if not it.wires.has(document) { it.wires[document] = "" }
    })
    :unwire(document, place) =>
      edit_feature(edit patent, place, it => { it.wires.swap_remove(document) })
    :cite(document, place, passage) => edit_feature(edit patent, place, it => {
      if it.wires.has(document) { it.wires[document] = passage }
    })
  }

  patent
}

// The number after the highest, or else the first that's free.
pub fn next_number(taken: [Number]) -> Number? {
  if Number.of((taken.max() else 0) + 1) is some(next) { return next }
  for number in 1..=max_number {
    if not taken.has(number) { return number }
  }

  none
}

fn claim_at(patent: Patent, number: Number) -> Claim {
  patent.claims.get(number) else fail Refusal.no_such_claim(number)
}

fn edit_claim<E>(edit patent: Patent, number: Number, change: fn(edit Claim) fails E)
    fails E | Refusal {
  var content = claim_at(patent, number)
  change(edit content)
  patent.put_claim(number, content)
}

fn edit_feature(edit patent: Patent, place: Place, change: fn(edit Feature)) {
  edit_claim(edit patent, place.claim, it => {
    if place.index >= it.features.size { fail Refusal.no_such_feature }
    change(edit it.features[place.index])
  })
}

fn add_claim(edit patent: Patent, number: Number, content: Claim) {
  if patent.claims.has(number) { fail Refusal.number_taken(number) }
  patent.put_claim(number, content)
}

fn revise_claim(edit patent: Patent, was: Number, number: Number, content: Claim) {
  if number == was { return patent.put_claim(number, content) }
  add_claim(edit patent, number, content)
  hand_over(edit patent, was, [number])
}

// Removes a claim, and has its children depend on the `heirs` in its place. If they were just cut
// loose they'd lose all that they inherit, and could seem to be covered when they aren't.
fn hand_over(edit patent: Patent, number: Number, heirs: [Number]) {
  for child in patent.children(number) {
    edit_claim(edit patent, child, it => {
      it.parents.swap_remove(number)
      it.parents.extend(heirs)
    })
  }

  patent.remove_claim(number)
}
