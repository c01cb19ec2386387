// Divides a pasted listing's lines among its claims.
import ./claim_draft { tidy }
import ./clauses { bare }
import ./patent { Number }

pub data Block { number: Number, text: Text }

pub fn claims_in(text: Str) -> List<Block> {
  blocks_in(without_deletions(text)).filter(block => not is_canceled(block.text))
}

// Deletes whatever is in [[double brackets]]. Each "]]" closes the nearest "[[", so one that's left
// unclosed doesn't swallow the claims between it and the next deletion.
fn without_deletions(text: Str) -> Text {
  var kept = List<Str>(), openings = List<Size>()
  for at, stretch in text.split_text("[[").list() {
    if at > 0 {
      openings.push(kept.size)
      kept.push("[[")
    }

    var rest = stretch
    while rest.cut_text("]]") is (_, some(after)) and openings.pop() is some(start) {
      kept.truncate(start)
      rest = after
    }

    // "Claim 1 [[or 2]], further" has to read as "claim 1, further" does.
    if starts_with_stop(rest) {
      while kept.last() is some(last) and last.is_blank() { _ = kept.pop() }
      if kept.pop() is some(last) { kept.push(last.trim_end()) }
    }

    kept.push(rest)
  }

  kept.join("")
}

fn starts_with_stop(text: Str) -> Bool {
  text.bytes.first() is some(',' | ';' | ':' | '.')
    and not (text.bytes.get(1) is some(next) and next.is_digit())
}

// A wrapped line may happen to start with a number. So one starts a claim only if it's the next in
// order, or if the claim before it has ended.
fn blocks_in(text: Str) -> List<Block> {
  var blocks = List<Block>(), has_ended = true
  for line in text.lines().map(it => tidy(it)) {
    if is_canceled_range(line) {
      has_ended = true
      continue
    }

    if heading_of(line) is some(block)
        and (blocks.is_empty() or has_ended or continues(blocks, block))
        and not is_step(blocks.last()?.text else "", block.number) {
      blocks.push(block)
    } else if edit blocks.last() is some(last) {
      last.text = tidy("{last.text} {line}")
    }

    has_ended = line.is_empty() or line.ends_with(".") or line.ends_with(")")
  }

  blocks
}

fn continues(blocks: [Block], next: Block) -> Bool {
  blocks.last()?.number == Number.of(next.number - 1) and not next.text.is_empty()
}

// Whether a number is that of the next step in a claim that so far reads "A method: 1) heating;".
fn is_step(so_far: Str, number: Number) -> Bool {
  words = so_far.split(' ').list()
  [";", ":", ",", " and"].any(ending => so_far.ends_with(ending))
    and (number == 1 or words.has("{number - 1})") or words.has("{number - 1}."))
}

// Reads a line that starts "4.", "4)" or "Claim 4:".
fn heading_of(line: Str) -> Block? {
  rest = line.strip_prefix("Claim ") else line
  end = try rest.bytes.find_where(byte => not byte.is_digit())
  if rest[end] is not '.' | ')' | ':' { return none }
  if rest.bytes.get(end + 1) is some(next) and next.is_digit() { return none }
  Block { number: try Number.of(try rest[..end].to_int()), text: rest[end + 1..].trim() }
}

// A note in parentheses may be followed by the words that the claim once had.
fn is_canceled(text: Str) -> Bool {
  note = if text.starts_with("(") { text.cut(')').0 } else { text }
  bare(note) is "canceled" | "cancelled" | "deleted"
}

// This is a line such as "3-5. (Canceled)", "3.-5. (canceled)" or "Claims 3 to 5 (Deleted)".
fn is_canceled_range(line: Str) -> Bool {
  (range, some(status)) = line.cut_last(' ') else return false
  words = bare(range).replace("-", " ").replace(".", " ").replace(",", " ").words().list()
  numbers = words.filter(word => word is not "claims" | "claim" | "to" | "through" | "and")
  is_canceled(status) and numbers.size > 1 and numbers.all(it => it.to_int() is not none)
}
