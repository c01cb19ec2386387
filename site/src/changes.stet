// Everything that a person can do to a patent. Each change is one step for Undo.
import ./change_rules { is_allowed, is_done }
import ./expansion { Place, feature_at }
import ./patent { Claim, Document, Feature, Number, Patent, Refusal, max_number }

pub type Change =
  | replace(Patent)
  | retitle(Text)
  | add_claims(List<(Number, Claim)>)
  | revise_claim(was: Number, number: Number, content: Claim)
  | delete_claim(Number)
  | link(parent: Number, child: Number)
  | unlink(parent: Number, child: Number)
  | put_document(Number, Document)
  | delete_document(Number)
  | set_main(Number?)
  | wire(document: Number, place: Place)
  | unwire(document: Number, place: Place)
  | cite(document: Number, place: Place, passage: Text)

// This returns a new patent, so a change that's refused halfway leaves nothing half done.
pub fn after(take patent: Patent, change: Change) -> Patent {
  claim succeeds == is_allowed(old patent, change)
  claim if succeeds { is_done(old patent, result, change) }
  claim never panics

  match change {
    :replace(other) => patent = other
    :retitle(title) => patent.title = title
    :add_claims(claims) => add_claims(edit patent, claims)
    :revise_claim(was, number, content) => revise_claim(edit patent, was, number, content)
    :delete_claim(number) => hand_over(edit patent, number, claim_at(patent, number).parents.keys())
    :link(parent, child) => edit_claim(edit patent, child, it => { it.parents.add(parent) })
    :unlink(parent, child) =>
      edit_claim(edit patent, child, it => { it.parents.swap_remove(parent) })
    :put_document(number, document) => patent.put_document(number, document)
    :delete_document(number) => patent.remove_document(number)
    :set_main(main) => patent.set_main(main)
    :wire(document, place) => edit_feature(edit patent, place, it => {
      if not it.wires.has(document) { it.wires[document] = "" }
    })
    :unwire(document, place) =>
      edit_feature(edit patent, place, it => { it.wires.swap_remove(document) })
    :cite(document, place, passage) => edit_feature(edit patent, place, it => {
      if it.wires.has(document) { it.wires[document] = passage }
    })
  }

  patent
}

// Like `after`, but if the last change only removed a wire and this one puts it back, its passage
// returns too. `previous` is the patent as it was before that change, if there was one.
pub fn after_last(previous: Patent?, patent: Patent, change: Change) -> Patent {
  claim succeeds == is_allowed(patent, change)
  claim if succeeds {
    is_done(patent, result, change) or change_rules.rewires(previous, patent, result, change)
  }

  next = after(patent, change)
  (some(earlier), :wire(document, place)) = (previous, change) else return next
  passage = feature_at(earlier, place)?.wires.get(document) else return next
  if after(earlier, :unwire(document, place)) != patent { return next }
  after(next, :cite(document, place, passage))
}

// The number after the highest, or else the first that's free.
pub fn next_number(taken: [Number]) -> Number? {
  // A new document would overwrite one whose number it was given.
  claim if result is some(next) {
    not taken.has(next)
  } else {
    every number: Number { taken.has(number) }
  }

  if Number.of((taken.max() else 0) + 1) is some(next) { return next }
  for number in 1..=max_number {
    if not taken.has(number) { return number }
  }

  none
}

fn claim_at(patent: Patent, number: Number) -> Claim {
  patent.claims.get(number) else fail Refusal.no_such_claim(number)
}

fn edit_claim<E>(edit patent: Patent, number: Number, change: fn(edit Claim) fails E)
    fails E | Refusal {
  var content = claim_at(patent, number)
  change(edit content)
  patent.put_claim(number, content)
}

fn edit_feature(edit patent: Patent, place: Place, change: fn(edit Feature)) {
  edit_claim(edit patent, place.claim, it => {
    if place.index >= it.features.size { fail Refusal.no_such_feature }
    change(edit it.features[place.index])
  })
}

fn add_claims(edit patent: Patent, claims: [(Number, Claim)]) {
  claim succeeds == change_rules.can_add(old patent, claims)
  claim if succeeds { change_rules.adds(old patent, patent, claims) }

  for at, (number, content) in claims {
    invariant change_rules.adds(old patent, patent, claims[..at])

    add_claim(edit patent, number, content)
  }
}

fn add_claim(edit patent: Patent, number: Number, content: Claim) {
  if patent.claims.has(number) { fail Refusal.number_taken(number) }
  patent.put_claim(number, content)
}

fn revise_claim(edit patent: Patent, was: Number, number: Number, content: Claim) {
  if number == was { return patent.put_claim(number, content) }
  add_claim(edit patent, number, content)
  hand_over(edit patent, was, [number])
}

// Removes a claim, and has its children depend on the `heirs` in its place. If they were just cut
// loose they'd lose all that they inherit, and could seem to be covered when they aren't.
fn hand_over(edit patent: Patent, number: Number, heirs: [Number]) {
  proved require every heir in heirs { patent.claims.has(heir) and heir != number }
  claim succeeds == every child, claim in old patent.claims {
    if claim.parents.has(number) {
      every heir in heirs { heir < child }
    }
  }

  claim if succeeds { change_rules.hands_over(old patent, patent, number, heirs) }

  children = patent.children(number)
  for at, child in children {
    invariant patent.title == old patent.title and identical(patent.documents, old patent.documents)
    invariant patent.main_document == old patent.main_document
    invariant every other: Number { patent.claims.has(other) == (old patent).claims.has(other) }
    invariant every other, was in old patent.claims {
      if children[..at].has(other) {
        change_rules.is_reparented(was, patent.claims[other], number, heirs)
          and (every heir in heirs { heir < other })
      } else {
        identical(patent.claims[other], was)
      }
    }

    edit_claim(edit patent, child, it => {
      it.parents.swap_remove(number)
      it.parents.extend(heirs)
    })
  }

  prove every other, claim in patent.claims { not claim.parents.has(number) } by {
    prove children.has(other) == (old patent).claims[other].parents.has(number)
  }

  patent.remove_claim(number)
}
