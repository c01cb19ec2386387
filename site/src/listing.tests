test "whatever is in double brackets is deleted, and an unclosed pair is ordinary text" {
  for (text, expected) in [
    ("is [[30]] 45 cm", "is  45 cm"),
    ("leg[[s]] and [[a]][[b]]arm", "leg and arm"),
    ("a [[b [[c]] d]] e", "a  e"),
    ("a [[b\nc]] d", "a  d"),
    ("a [[b [[c]] d", "a [[b  d"),
    ("a [[b", "a [[b"),
    ("a]] [b] [[]]é]]", "a]] [b] é]]"),
    ("a leg [[and arm]], which", "a leg, which"),
    ("a [[b leg [[and]] [[arm]]; c]] [[d]].", "a."),
    ("is [[0]].5 cm", "is .5 cm"),
  ] {
    expect without_deletions(text) == expected
  }
}

// Each has a way to cancel claims, and how many it cancels.
const cancellations: List<(Text, Int)> = [
  ("FROM. (Canceled)", 1),
  ("FROM) Deleted", 1),
  ("FROM.\n(Cancelled)", 1),
  ("FROM-TO. (Canceled)", 2),
  ("FROM.-TO. (canceled)", 3),
  ("Claims FROM to TO (Cancelled)", 12),
]

const strays = [
  "Page 2 of 3",
  "Reply to the action of May 4.",
  "Listing of claims:",
  "7 (New) The pot of claim 1, further comprising a lid.",
  "- 12 -",
]

type Few = List<u8> where it.size <= 3
type Entry = standing(has_stop: Bool) | canceled(form: u8, after: Few)
type Entries = List<Entry> where it.size <= 8

fn stray_lines(picks: [u8]) -> List<Text> { picks.map(pick => "{strays[Int(pick) % strays.size]}") }

test "whatever comes before the first claim or after a cancellation, each claim is found whole" (
  before: Few,
  entries: Entries,
) {
  var lines = stray_lines(before), claims = List<(Int, Text)>(), number = 1
  for entry in entries {
    match entry {
      :standing(has_stop) => {
        words = if has_stop { "A pot with feet." } else { "A pot with feet" }
        lines.push("{number}. {words}")
        claims.push((number, words))
        number += 1
      }
      :canceled(pick, after) => {
        (form, count) = cancellations[Int(pick) % cancellations.size]
        lines.push(form.replace("FROM", "{number}").replace("TO", "{number + count - 1}"))
        lines.append(stray_lines(after))
        number += count
      }
    }
  }

  listing = Listing(lines.join("\n"))
  expect listing.blocks.map(it => (Int(it.number), it.text())) == claims
  expect listing.left_out == lines.filter(line => strays.has(line))
}

test "a canceled claim's old words are quoted, and its wrapped lines don't start claims" {
  old_words: List<Text> = [
    "2. (Canceled) A method:",
    "1) heating;",
    "2) stirring;",
    "3) cooling the feet (12,",
    "14) slowly.",
  ]
  listing = Listing("1. A pot.\n{old_words.join("\n")}\n3. A tub.")
  expect listing.blocks.map(it => it.text()) == ["A pot.", "A tub."]
  expect listing.left_out == old_words
}

test "a date in the lines that are left out isn't a step that the next claim goes on from" {
  for gap in ["\n", " "] {
    listing = Listing("1. A pot.\n2-4. (Canceled)\nReply of May 4.{gap}Claims:\n5. A tub.")
    expect listing.blocks.map(it => it.number) == [1, 5]
  }
}

test "a range that's canceled out of order hides no claim" {
  for text in [
    "Claims 2-3 canceled.\nListing of claims:\n1. A pot.",
    "2-3. (Canceled)\nPage 2\n9. A pot.",
    "8. A tub.\n2-3. (Canceled)\nPage 2\n9. A pot.",
  ] {
    expect Listing(text).blocks.last()?.text() == "A pot."
  }
}

// In any order, these make listings both good and bad.
const fragments = [
  "1. A pot, comprising:",
  "2. The pot of claim 1, further comprising a lid.",
  "3. A tub with feet (12,",
  "14) that fold, and lock",
  "7.",
  "2.",
  "(Canceled)",
  "3-4. (Canceled)",
  "5) Deleted",
  "1) heating,",
  "2) cooling, and",
  "Page 2 of 3",
  ", wherein it is red",
  "5. The tub of claims 1, 2 or 3",
  "a [[red,",
  "b]], c",
  "[[6]]. d",
  "[[e]]",
]

const blanks = ["", "\n", " \n\n", "\u{a0}\t\r\n", "\u{c}\n"]

data Spaced { fragment: u8, blank: u8 }

fn Spaced.line(self) -> Text { fragments[Int(@fragment) % fragments.size] }

test "blank lines never change how a listing is divided" (lines: List<Spaced>) {
  plain = lines.map(it => "{it.line()}\n").join("")
  spaced = lines.map(it => "{blanks[Int(it.blank) % blanks.size]}{it.line()}\n").join("")
  expect Listing(spaced) == Listing(plain)
}

test "spaces before commas never change how a listing is divided" (lines: List<Spaced>) {
  plain = lines.map(it => "{it.line()}\n").join("")
  for space in [" ", "\u{a0}\t", " \n"] {
    expect Listing(plain.replace(",", "{space},")) == Listing(plain)
  }
}
