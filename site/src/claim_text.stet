// Reads claims from the numbered English text of an application. It's a guess, for a person to
// check.
import ./changes
import ./clauses { bare, features_in, short_name }
import ./expansion { chain_to, heirs_of }
import ./listing { Block }
import ./patent { Claim, Feature, Number, Patent }
import ./references

// A claim `has_doubtful_parents` if its text speaks of other claims in a way that may have been
// misread. If it `has_doubtful_end`, another claim may have been run into it.
pub data Reading {
  key number: Number,
  content: Claim,
  has_doubtful_parents: Bool,
  has_doubtful_end: Bool,
}

const statuses = ["original", "new", "amended", "presented", "withdrawn"]

// Reads a listing's claims, which may depend on those of `patent`. It fails with a Refusal if they
// couldn't be added to that.
pub fn read_claims(take patent: Patent, blocks: [Block]) -> List<Reading> {
  var readings = List<Reading>()
  for block in blocks {
    reading = read_claim(patent, block)
    patent = changes.after(patent, :add_claims([(reading.number, reading.content)]))
    readings.push(reading)
  }

  readings
}

fn read_claim(patent: Patent, block: Block) -> Reading {
  (number, text) = (block.number, without_status(block.text()))
  words = text.split(' ').list()
  reference = references.find(words, patent.claim_numbers().filter(it => it < number))
  parents = reference?.parents else []

  // "The pot of claim 1" adds nothing, but "A kit with a lid and the pot of claim 1" does, and so
  // does "The plastic pot of claim 1" after "A metal or plastic pot". An unclear reference is kept,
  // so that the person can see what it said.
  found = match reference {
    some(it) if it.is_unclear => features_in(words)
    some(it) if narrows(patent, parents, words[..it.start]) =>
      features_in(words[..it.end]) + features_in(words[it.end..])
    some(it) if references.only_names(words[..it.start], subject_of(patent, parents)) =>
      features_in(words[it.end..])
    else => features_in(words)
  }

  content = Claim {
    title: short_name(found.first()?.body else ""),
    parents: Set.of(parents),
    features: found.map(it => Feature { text: it.text() }),
  }

  has_unread_mention = words[(reference?.end else 0)..].any(word => bare(word).starts_with("claim"))
  has_doubtful_parents =
    has_unread_mention or (reference is some(it) and (it.may_mean_all or it.is_unclear))
  Reading { number, content, has_doubtful_parents, has_doubtful_end: block.has_numbered_line() }
}

// Whether an opening makes a choice that's left open by any independent claim above these parents.
fn narrows(patent: Patent, parents: [Number], opening: [Str]) -> Bool {
  patent.claims.any((number, it) => {
    it.parents.is_empty()
      and references.picks_one(opening, it.features.first()?.text else "")
      and (heirs_of(patent, number) + [number]).any(heir => parents.has(heir))
  })
}

// What the independent claims above these parents are about.
fn subject_of(patent: Patent, parents: [Number]) -> Text {
  roots = parents.filter(it => patent.claims.has(it)).map(it => chain_to(patent, it, [])[0])
  Set.of(roots).map(root => name_of(patent.claims[root])).join(" ")
}

// In "The pot comprising: a metal base", only the lead-in names the subject.
fn name_of(root: Claim) -> Text {
  first = root.features.first()?.text else ""
  lead_in = features_in(first.split(' ').list()).first()?.lead_in else ""
  if lead_in.is_empty() { "{root.title} {first}" } else { lead_in }
}

// Drops a note such as "(Currently amended)".
fn without_status(text: Str) -> Str {
  (note, some(rest)) = text.cut(')') else return text
  is_status = note.starts_with("(") and statuses.any(it => note.lower_ascii().ends_with(it))
  if is_status { rest.trim() } else { text }
}
