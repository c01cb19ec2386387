// Says when each change is allowed, and all that it does. `changes.after` is proved to follow this.
import ./changes { Change }
import ./expansion { Place }
import ./patent {
  Claim, Document, Number, Patent, differs_only_in_claim, differs_only_in_wire, fits, holds,
  keeps_other_documents, loses_only_wires, main_without,
}

pub spec fn is_allowed(was: Patent, change: Change) -> Bool {
  match change {
    :replace(_) | :retitle(_) | :put_document(_, _) | :delete_document(_) => true
    :add_claims(claims) => can_add(was, claims)
    :revise_claim(former, number, content) => fits(was, number, content)
      and (number == former or can_renumber(was, former, number, content))
    :delete_claim(number) | :unlink(_, number) => was.claims.has(number)
    :link(parent, child) => parent < child and was.claims.has(parent) and was.claims.has(child)
    :set_main(main) => if main is some(number) { was.documents.has(number) } else { true }
    :wire(document, place) => was.documents.has(document) and expansion.exists(was, place)
    :unwire(_, place) | :cite(_, place, _) => expansion.exists(was, place)
  }
}

// Each case accounts for the whole patent, so a change can touch nothing that it doesn't name.
pub spec fn is_done(was: Patent, now: Patent, change: Change) -> Bool {
  match change {
    :replace(other) => identical(now, other)
    :retitle(title) => now.title == title
      and identical(now.claims, was.claims)
      and identical(now.documents, was.documents)
      and now.main_document == was.main_document
    :add_claims(claims) => adds(was, now, claims)
    :revise_claim(former, number, content) if former == number =>
      holds(now, number, content) and differs_only_in_claim(was, now, number)
    :revise_claim(former, number, content) =>
      holds(now, number, content) and renumbers(was, now, former, number)
    :delete_claim(number) =>
      was.claims.has(number) and hands_over(was, now, number, was.claims[number].parents.keys())
    :link(parent, child) => sets_link(was, now, parent, child, true)
    :unlink(parent, child) => sets_link(was, now, parent, child, false)
    :put_document(number, document) => sets_document(was, now, number, document)
      and identical(now.claims, was.claims)
      and now.main_document == was.main_document
    :delete_document(number) => sets_document(was, now, number, none)
      and loses_only_wires(was, now, number)
      and now.main_document == main_without(was, number)
    :set_main(main) => now.main_document == main
      and now.title == was.title
      and identical(now.claims, was.claims)
      and identical(now.documents, was.documents)
    :wire(document, place) =>
      sets_wire(was, now, document, place, passage_at(was, document, place) else "")
    :unwire(document, place) => sets_wire(was, now, document, place, none)
    :cite(document, place, passage) if passage_at(was, document, place) is not none =>
      sets_wire(was, now, document, place, passage)
    :cite(document, place, _) => sets_wire(was, now, document, place, none)
  }
}

// The change makes a wire that `previous` had, and gives it that passage.
pub spec fn rewires(previous: Patent?, was: Patent, now: Patent, change: Change) -> Bool {
  earlier = previous else return false
  :wire(document, place) = change else return false
  passage = passage_at(earlier, document, place) else return false
  sets_wire(was, now, document, place, passage)
}

// Each claim has a new number, and may depend on those that are added before it.
pub spec fn can_add(was: Patent, claims: [(Number, Claim)]) -> Bool {
  every at, (number, content) in claims {
    not is_known(was, claims[..at], number)
      and (every parent in content.parents {
        parent < number and is_known(was, claims[..at], parent)
      })
      and (every feature in content.features {
        every document, _ in feature.wires { was.documents.has(document) }
      })
  }
}

spec fn is_known(was: Patent, added: [(Number, Claim)], number: Number) -> Bool {
  was.claims.has(number) or (any it in added { it.0 == number })
}

// The new number is free, and still comes before each claim that depends on this one.
spec fn can_renumber(was: Patent, former: Number, number: Number, content: Claim) -> Bool {
  not was.claims.has(number)
    and not content.parents.has(former)
    and (every child, claim in was.claims {
      if claim.parents.has(former) { number < child }
    })
}

// That includes which document is the main one.
spec fn keeps_title_and_documents(was: Patent, now: Patent) -> Bool {
  now.title == was.title
    and identical(now.documents, was.documents)
    and now.main_document == was.main_document
}

pub spec fn adds(was: Patent, now: Patent, claims: [(Number, Claim)]) -> Bool {
  keeps_title_and_documents(was, now)
    and (every number: Number { now.claims.has(number) == is_known(was, claims, number) })
    and (every number, claim in was.claims { holds(now, number, claim) })
    and (every (number, content) in claims { holds(now, number, content) })
}

// One claim is gone, and those that depended on it depend on the `heirs` in its place.
pub spec fn hands_over(was: Patent, now: Patent, gone: Number, heirs: [Number]) -> Bool {
  keeps_title_and_documents(was, now)
    and (every number: Number {
      now.claims.has(number) == (was.claims.has(number) and number != gone)
    })
    and (every number, claim in now.claims {
      is_reparented(was.claims[number], claim, gone, heirs)
    })
}

spec fn renumbers(was: Patent, now: Patent, former: Number, number: Number) -> Bool {
  keeps_title_and_documents(was, now)
    and (every other: Number {
      now.claims.has(other) == (other == number or (was.claims.has(other) and other != former))
    })
    and (every other, claim in now.claims {
      other == number or is_reparented(was.claims[other], claim, former, [number])
    })
}

pub spec fn is_reparented(was: Claim, now: Claim, gone: Number, heirs: [Number]) -> Bool {
  if not was.parents.has(gone) { return identical(now, was) }
  differs_only_in_parents(was, now)
    and (every parent: Number {
      now.parents.has(parent) == (heirs.has(parent) or (was.parents.has(parent) and parent != gone))
    })
}

spec fn differs_only_in_parents(was: Claim, now: Claim) -> Bool {
  now.title == was.title and identical(now.features, was.features)
}

spec fn sets_link(
  was: Patent,
  now: Patent,
  parent: Number,
  child: Number,
  is_linked: Bool,
) -> Bool {
  before = was.claims.get(child) else return false
  after = now.claims.get(child) else return false
  differs_only_in_claim(was, now, child)
    and differs_only_in_parents(before, after)
    and (every other: Number {
      after.parents.has(other)
        == if other == parent { is_linked } else { before.parents.has(other) }
    })
}

spec fn sets_document(was: Patent, now: Patent, number: Number, document: Document?) -> Bool {
  now.title == was.title
    and now.documents.get(number) == document
    and keeps_other_documents(was, now, number)
}

// This is none if there's no such wire.
spec fn passage_at(patent: Patent, document: Number, place: Place) -> Text? {
  if not expansion.exists(patent, place) { return none }
  patent.claims[place.claim].features[place.index].wires.get(document)
}

// One wire now has this passage, or is gone if that's none.
spec fn sets_wire(
  was: Patent,
  now: Patent,
  document: Number,
  place: Place,
  passage: Text?,
) -> Bool {
  before = was.claims.get(place.claim) else return false
  after = now.claims.get(place.claim) else return false
  passage_at(now, document, place) == passage
    and differs_only_in_claim(was, now, place.claim)
    and after.title == before.title
    and identical(after.parents, before.parents)
    and after.features.size == before.features.size
    and (every index, feature in before.features {
      if index == place.index {
        differs_only_in_wire(feature, after.features[index], document)
      } else {
        identical(after.features[index], feature)
      }
    })
}
