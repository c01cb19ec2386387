// Divides a pasted listing's lines among its claims.
import ./clauses { bare }
import ./patent { Number }
import ./same_words { tidy }

// `left_out` has the lines before the first claim, and those from a cancellation to the next claim.
pub data Listing { blocks: List<Block> = [], left_out: List<Text> = [] }

// One claim's lines, of which the first starts with its number.
pub data Block { number: Number, lines: List<Text> }

data Heading { number: Number, text: Text }

pub fn Listing.new(text: Str) -> Listing { divide(lines_of(text)) }

// The claim's words, without its number.
pub fn Block.text(self) -> Text {
  (heading_of(@lines.join(" ")) else panic("a block starts with a heading")).text
}

// Whether a line that starts as a claim does was taken for a wrapped line or a step. Once a
// sentence has ended, a number needs no stop to look like a claim's, as in "3 (New) The pot".
pub fn Block.has_numbered_line(self) -> Bool {
  for at in 1..@lines.size {
    line = @lines[at]
    if heading_of(line) is not none { return true }
    if @lines[at - 1].ends_with(".") and line.bytes.first() is some('0'..='9') { return true }
  }

  false
}

fn divide(lines: [Text]) -> Listing {
  // No line is lost or doubled, unless it says nothing but that some claims are canceled.
  claim every line: Text {
    if not is_bare_cancellation(line) {
      result.blocks.sum(block => block.lines.count(it => it == line))
          + result.left_out.count(it => it == line)
        == lines.count(it => it == line)
    }
  }

  var listing = Listing {}, above = Above {}
  for line in lines {
    if above.read(line) is some(number) {
      listing.blocks.push(Block { number, lines: [line] })
    } else if above.section == :standing_claim {
      listing.blocks[listing.blocks.size - 1].lines.push(line)
    } else if not is_bare_cancellation(line) {
      listing.left_out.push(line)
    }
  }

  listing
}

// Lines are in the `preamble` up to the first heading, even if a canceled range comes before that.
type Section = preamble | standing_claim | cancellation

// What the lines so far have led up to.
data Above {
  section: Section = :preamble,
  number: Int = 0,          // The last claim's number, even if that claim was canceled.
  words: Text = "",         // All the words since that number.
  has_ended: Bool = false,  // The last line ends in "." or ")", or is a bare cancellation.
}

// Takes in a line, and returns the number of the claim that it starts, unless that's canceled.
fn Above.read(edit self, line: Str) -> Number? {
  var started: Number? = none
  if end_of_canceled_range(line) is some(end) {
    (@number, @words) = (max(@number, end), "")
    if @section == :standing_claim { @section = :cancellation }
  } else if heading_of(line) is some(it) and @gives_way_to(it) {
    (@number, @words) = (it.number, it.text)
    @section = if has_canceled_status(it.text) { :cancellation } else { :standing_claim }
    if @section == :standing_claim { started = it.number }
  } else {
    @words.add(" {line}")
  }

  @has_ended = line.ends_with(".")
    or line.ends_with(")")
    or (@section != :standing_claim and is_bare_cancellation(line))
  started
}

// A wrapped line may happen to start with a number. So one starts a claim only if it's the first,
// if what's above has ended, or if it's the next in order.
fn Above.gives_way_to(self, next: Heading) -> Bool {
  is_next = next.number - 1 == @number and not next.text.is_empty()
  @section == :preamble or @has_ended or (is_next and not @awaits_step(next.number))
}

// Whether a number is that of the next step in a claim that so far reads "A method: 1) heating;".
// Lines that are left out can say anything, such as "May 4.", so they need the list's start too.
fn Above.awaits_step(self, number: Number) -> Bool {
  words = @words.split(' ').list()
  [";", ":", ",", " and"].any(ending => @words.ends_with(ending))
    and (words.has("{number - 1})") or words.has("{number - 1}."))
    and (@section == :standing_claim or @words.contains(": 1)") or @words.contains(": 1."))
}

// The spacing is evened before the deletions are made, so that it can't sway them, and again after.
// A cancellation that's wrapped after its number is put on one line.
fn lines_of(text: Str) -> List<Text> {
  var lines = List<Text>()
  for line in evenly_spaced(without_deletions(evenly_spaced(text))).lines() {
    if has_canceled_status(line)
        and edit lines.last() is some(last)
        and heading_of(last)?.text == "" {
      last.add(" {line}")
    } else {
      lines.push(line)
    }
  }

  lines
}

// Drops blank lines, and any space or line break before a comma.
fn evenly_spaced(text: Str) -> Text {
  filled = text.lines().map(line => tidy(line)).filter(line => not line.is_empty())
  filled.join("\n").replace(" ,", ",").replace("\n,", ",")
}

// Deletes whatever is in [[double brackets]]. Each "]]" closes the nearest "[[", so one that's left
// unclosed doesn't swallow the claims between it and the next deletion.
fn without_deletions(text: Str) -> Text {
  var kept = List<Str>(), openings = List<Size>()
  for at, stretch in text.split_text("[[").list() {
    if at > 0 {
      openings.push(kept.size)
      kept.push("[[")
    }

    var rest = stretch
    while rest.cut_text("]]") is (_, some(after)) and openings.pop() is some(start) {
      kept.truncate(start)
      rest = after
    }

    // "Claim 1 [[or 2]], further" has to read as "claim 1, further" does.
    if starts_with_stop(rest) {
      while kept.last() is some(last) and last.is_blank() { _ = kept.pop() }
      if kept.pop() is some(last) { kept.push(last.trim_end()) }
    }

    kept.push(rest)
  }

  kept.join("")
}

fn starts_with_stop(text: Str) -> Bool {
  text.bytes.first() is some(',' | ';' | ':' | '.')
    and not (text.bytes.get(1) is some(next) and next.is_digit())
}

// Reads a line that starts "4.", "4)" or "Claim 4:".
fn heading_of(line: Str) -> Heading? {
  rest = line.strip_prefix("Claim ") else line
  end = try rest.bytes.find_where(byte => not byte.is_digit())
  if rest[end] is not '.' | ')' | ':' { return none }
  if rest.bytes.get(end + 1) is some(next) and next.is_digit() { return none }
  Heading { number: try Number.of(try rest[..end].to_int()), text: rest[end + 1..].trim() }
}

// Whether a whole line says nothing but that some claims are canceled. If it has other words they
// could be the next claim's, so that line has to be quoted.
fn is_bare_cancellation(line: Str) -> Bool {
  end_of_canceled_range(line) is not none or is_word_for_canceled(heading_of(line)?.text else "")
}

// Whether the text after a claim's number says that it's canceled. A status in parentheses may be
// followed by the words that the claim once had.
fn has_canceled_status(text: Str) -> Bool {
  is_word_for_canceled(if text.starts_with("(") { text.cut(')').0 } else { text })
}

fn is_word_for_canceled(text: Str) -> Bool { bare(text) is "canceled" | "cancelled" | "deleted" }

// The 5 of a line such as "3-5. (Canceled)", "3.-5. (canceled)" or "Claims 3 to 5 (Deleted)".
fn end_of_canceled_range(line: Str) -> Int? {
  (range, some(status)) = line.cut_last(' ') else return none
  if not has_canceled_status(status) { return none }
  words = bare(range).replace("-", " ").replace(".", " ").replace(",", " ").words().list()
  named = words.filter(word => word is not "claims" | "claim" | "to" | "through" | "and")
  numbers = named.filter_map(word => word.to_int())
  if numbers.size > 1 and numbers.size == named.size { numbers.max() } else { none }
}
