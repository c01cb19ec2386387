// What an edit must never do to an examiner's work. These lemmas are about `changes.after` itself,
// and don't name change_rules, so they'd catch a mistake that the code and those rules share.
import ./changes { Change, after }
import ./expansion { Place, exists, is_chain }
import ./patent { Claim, Number, Patent }
import ./standing { standing_of }
import ./survey { survey }
import ./verdict { judge }

part proofs/change_harms

// Deleting a claim between two others never cuts the lower one off from the rest of its chain.
pub proof fn deleting_loses_no_chain(was: Patent, gone: Number, chain: [Number]) {
  require is_chain(was, chain) and chain[0] != gone
  claim if after(was, :delete_claim(gone)) returns now {
    is_chain(now, chain.filter(it => it != gone))
      and (every it in chain { it == gone or has_same_features(was, now, it) })
  }

  if after(was, :delete_claim(gone)) returns now { chain_is_bridged(was, now, gone, chain) }
}

// Nor does it make up a chain, which could seem covered for lack of what it should inherit. Each
// chain was there before, once the deleted claim is put back.
pub proof fn deleting_adds_no_chain(was: Patent, gone: Number, chain: [Number]) {
  require was.claims.has(gone) and not was.claims[gone].parents.is_empty()
  claim if after(was, :delete_claim(gone)) returns now and is_chain(now, chain) {
    is_chain(was, put_back(was, gone, chain))
      and put_back(was, gone, chain).filter(it => it != gone) == chain
  }

  if after(was, :delete_claim(gone)) returns now and is_chain(now, chain) {
    chain_was_there(was, now, gone, chain)
  }
}

// Renumbering a claim leaves exactly the same chains, under the new number.
pub proof fn renumbering_keeps_chains(
  was: Patent,
  former: Number,
  number: Number,
  content: Claim,
  chain: [Number],
) {
  require was.claims.has(former) and content.parents == was.claims[former].parents
  claim if after(was, :revise_claim(former, number, content)) returns now {
    is_chain(was, chain) == is_chain(now, chain.map(it => swapped(it, former, number)))
      and (every other, _ in was.claims { other == former or has_same_features(was, now, other) })
  }

  if after(was, :revise_claim(former, number, content)) returns now {
    chain_is_renamed(was, now, former, number, chain)
  }
}

// No wire appears, disappears or changes its passage, unless the change is aimed at it.
pub proof fn other_wires_stay(was: Patent, change: Change, document: Number, place: Place) {
  require exists(was, place) and not is_aimed_at(change, document, place)
  claim if after(was, change) returns now {
    exists(now, place)
      and now.claims[place.claim].features[place.index].wires.get(document)
        == was.claims[place.claim].features[place.index].wires.get(document)
  }
}

// No document becomes the main one unless it's chosen, even by taking a deleted one's number. Nor
// does one stop being the main one, unless it's deleted or the choice is changed.
pub proof fn main_is_chosen(was: Patent, change: Change, document: Number) {
  require change is not :replace(_)
  claim if after(was, change) returns now {
    (now.main_document == document) == match change {
      :set_main(chosen) => chosen == document
      :delete_document(gone) => was.main_document == document and gone != document
      else => was.main_document == document
    }
  }
}

// Choosing a main document changes no verdict, but for which combination is named.
pub proof fn main_keeps_verdicts(was: Patent, main: Number?, chain: [Number]) {
  claim if after(was, :set_main(main)) returns now
      and judge(was, chain) returns former
      and judge(now, chain) returns latter {
    match (former, latter) {
      (:single(one), :single(other)) => every it: Number { one.has(it) == other.has(it) }
      (:unfound(one), :unfound(other)) => every it: Place { one.has(it) == other.has(it) }
      (:combined(_), :combined(_)) | (:blank, :blank) => true
      else => false
    }
  }
}

// Nor does it move a claim to another of the overview's headings.
pub proof fn main_keeps_headings(was: Patent, main: Number?, number: Number) {
  require was.claims.has(number)
  claim if after(was, :set_main(main)) returns now
      and survey(was) returns former
      and survey(now) returns latter
      and standing_of(former[number]) returns old_heading
      and standing_of(latter[number]) returns new_heading {
    new_heading == old_heading
  }
}

spec fn has_same_features(was: Patent, now: Patent, number: Number) -> Bool {
  was.claims.has(number)
    and now.claims.has(number)
    and identical(now.claims[number].features, was.claims[number].features)
}

// Puts the deleted claim between any two claims that weren't linked before.
spec fn put_back(was: Patent, gone: Number, chain: [Number]) -> [Number] {
  if chain.size < 2 { return chain }
  (above, number) = (chain[..chain.size - 1], chain[chain.size - 1])
  put_back(was, gone, above)
    + if has_link(was, above[above.size - 1], number) { [number] } else { [gone, number] }
}

spec fn has_link(patent: Patent, parent: Number, child: Number) -> Bool {
  patent.claims.has(child) and patent.claims[child].parents.has(parent)
}

spec fn swapped(number: Number, first: Number, second: Number) -> Number {
  if number == first { second } else if number == second { first } else { number }
}

spec fn is_aimed_at(change: Change, document: Number, place: Place) -> Bool {
  match change {
    :replace(_) => true
    :revise_claim(number, _, _) | :delete_claim(number) => number == place.claim
    :delete_document(number) => number == document
    :wire(from, to) | :unwire(from, to) | :cite(from, to, _) => from == document and to == place
    else => false
  }
}
