// Reads claims from the numbered English text of an application. It's a guess, for a person to
// check.
import ./changes
import ./claim_draft { tidy }
import ./clauses { bare, features_in, short_name }
import ./expansion { chain_to, heirs_of }
import ./patent { Claim, Feature, Number, Patent }
import ./references

// A claim `is_doubtful` if its text speaks of other claims in a way that may have been misread.
pub data Reading { key number: Number, content: Claim, is_doubtful: Bool }

data Block { number: Number, text: Text }

const statuses = ["original", "new", "amended", "presented", "withdrawn"]

// Reads the claims in `text`, which may depend on those of `patent`. It fails with a Refusal if
// they couldn't be added to that.
pub fn read_claims(take patent: Patent, text: Str) -> List<Reading> {
  var readings = List<Reading>()
  for block in blocks_in(without_deletions(text)) {
    if is_canceled(block.text) { continue }
    reading = read_claim(patent, block.number, without_status(block.text))
    patent = changes.after(patent, :add_claims([(reading.number, reading.content)]))
    readings.push(reading)
  }

  readings
}

fn read_claim(patent: Patent, number: Number, text: Str) -> Reading {
  words = text.split(' ').list()
  reference = references.find(words, patent.claim_numbers().filter(it => it < number))
  parents = reference?.parents else []

  // "The pot of claim 1" adds nothing, but "A kit with a lid and the pot of claim 1" does, and so
  // does "The plastic pot of claim 1" after "A metal or plastic pot". An unclear reference is kept,
  // so that the person can see what it said.
  found = match reference {
    some(it) if it.is_unclear => features_in(words)
    some(it) if narrows(patent, parents, words[..it.start]) =>
      features_in(words[..it.end]) + features_in(words[it.end..])
    some(it) if references.only_names(words[..it.start], subject_of(patent, parents)) =>
      features_in(words[it.end..])
    else => features_in(words)
  }

  content = Claim {
    title: short_name(found.first()?.body else ""),
    parents: Set.of(parents),
    features: found.map(it => Feature { text: it.text() }),
  }

  has_unread_mention = words[(reference?.end else 0)..].any(word => bare(word).starts_with("claim"))
  is_doubtful = has_unread_mention or (reference is some(it) and (it.may_mean_all or it.is_unclear))
  Reading { number, content, is_doubtful }
}

// Whether an opening makes a choice that's left open by any independent claim above these parents.
fn narrows(patent: Patent, parents: [Number], opening: [Str]) -> Bool {
  patent.claims.any((number, it) => {
    it.parents.is_empty()
      and references.picks_one(opening, it.features.first()?.text else "")
      and (heirs_of(patent, number) + [number]).any(heir => parents.has(heir))
  })
}

// What the independent claims above these parents are about.
fn subject_of(patent: Patent, parents: [Number]) -> Text {
  roots = parents.filter(it => patent.claims.has(it)).map(it => chain_to(patent, it, [])[0])
  Set.of(roots).map(root => name_of(patent.claims[root])).join(" ")
}

// In "The pot comprising: a metal base", only the lead-in names the subject.
fn name_of(root: Claim) -> Text {
  first = root.features.first()?.text else ""
  lead_in = features_in(first.split(' ').list()).first()?.lead_in else ""
  if lead_in.is_empty() { "{root.title} {first}" } else { lead_in }
}

// Deletes whatever is in [[double brackets]]. Each "]]" closes the nearest "[[", so one that's left
// unclosed doesn't swallow the claims between it and the next deletion.
fn without_deletions(text: Str) -> Text {
  var kept = List<Str>(), openings = List<Size>()
  for at, stretch in text.split_text("[[").list() {
    if at > 0 {
      openings.push(kept.size)
      kept.push("[[")
    }

    var rest = stretch
    while rest.cut_text("]]") is (_, some(after)) and openings.pop() is some(start) {
      kept.truncate(start)
      rest = after
    }

    // "Claim 1 [[or 2]], further" has to read as "claim 1, further" does.
    if starts_with_stop(rest) {
      while kept.last() is some(last) and last.is_blank() { _ = kept.pop() }
      if kept.pop() is some(last) { kept.push(last.trim_end()) }
    }

    kept.push(rest)
  }

  kept.join("")
}

fn starts_with_stop(text: Str) -> Bool {
  text.bytes.first() is some(',' | ';' | ':' | '.')
    and not (text.bytes.get(1) is some(next) and next.is_digit())
}

// A wrapped line may happen to start with a number. So one starts a claim only if it's the next in
// order, or if the claim before it has ended.
fn blocks_in(text: Str) -> List<Block> {
  var blocks = List<Block>(), has_ended = true
  for line in text.lines().map(it => tidy(it)) {
    if is_canceled_range(line) {
      has_ended = true
      continue
    }

    if heading_of(line) is some(block)
        and (blocks.is_empty() or has_ended or continues(blocks, block))
        and not is_step(blocks.last()?.text else "", block.number) {
      blocks.push(block)
    } else if edit blocks.last() is some(last) {
      last.text = tidy("{last.text} {line}")
    }

    has_ended = line.is_empty() or line.ends_with(".") or line.ends_with(")")
  }

  blocks
}

fn continues(blocks: [Block], next: Block) -> Bool {
  blocks.last()?.number == Number.of(next.number - 1) and not next.text.is_empty()
}

// Whether a number is that of the next step in a claim that so far reads "A method: 1) heating;".
fn is_step(so_far: Str, number: Number) -> Bool {
  words = so_far.split(' ').list()
  [";", ":", ",", " and"].any(ending => so_far.ends_with(ending))
    and (number == 1 or words.has("{number - 1})") or words.has("{number - 1}."))
}

// Reads a line that starts "4.", "4)" or "Claim 4:".
fn heading_of(line: Str) -> Block? {
  rest = line.strip_prefix("Claim ") else line
  end = try rest.bytes.find_where(byte => not byte.is_digit())
  if rest[end] is not '.' | ')' | ':' { return none }
  if rest.bytes.get(end + 1) is some(next) and next.is_digit() { return none }
  Block { number: try Number.of(try rest[..end].to_int()), text: rest[end + 1..].trim() }
}

// A note in parentheses may be followed by the words that the claim once had.
fn is_canceled(text: Str) -> Bool {
  note = if text.starts_with("(") { text.cut(')').0 } else { text }
  bare(note) is "canceled" | "cancelled" | "deleted"
}

// This is a line such as "3-5. (Canceled)", "3.-5. (canceled)" or "Claims 3 to 5 (Deleted)".
fn is_canceled_range(line: Str) -> Bool {
  (range, some(status)) = line.cut_last(' ') else return false
  words = bare(range).replace("-", " ").replace(".", " ").replace(",", " ").words().list()
  numbers = words.filter(word => word is not "claims" | "claim" | "to" | "through" | "and")
  is_canceled(status) and numbers.size > 1 and numbers.all(it => it.to_int() is not none)
}

// Drops a note such as "(Currently amended)".
fn without_status(text: Str) -> Str {
  (note, some(rest)) = text.cut(')') else return text
  is_status = note.starts_with("(") and statuses.any(it => note.lower_ascii().ends_with(it))
  if is_status { rest.trim() } else { text }
}
