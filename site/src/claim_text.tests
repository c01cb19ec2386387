import ./helpers { readings_of }
import ./patent { Refusal }

const first_four = """
  What is claimed is:
  1. A plant pot, comprising:
     a container (10) for soil; and
     a wick, wherein the wick is cotton.
  2. The pot of claim 1, further comprising a float that shows the level.
  3. (Currently amended) A plant pot according to claim 1, characterised in that the wick is flat.
  4) The pot of claim 2 wherein the float is red, and wherein it is hollow.
  """

fn texts(reading: Reading) -> List<Text> { reading.content.features.map(it => it.text) }

fn fifth(text: Str) -> Reading { readings_of("{first_four}\n5. {text}")[4] }

test "claims are split into features, without the words that join them" {
  readings = readings_of(first_four)
  expect readings.map(it => texts(it)) == [
    ["A plant pot", "a container (10) for soil", "a wick", "the wick is cotton"],
    ["a float that shows the level"],
    ["the wick is flat"],
    ["the float is red", "it is hollow"],
  ]
  expect readings.map(it => it.content.title) == ["Plant pot", "Float", "Wick", "Float"]
  expect readings.map(it => it.content.parents.keys()) == [[], [1], [1], [2]]
}

test "the usual ways of naming parents are understood" {
  cases: List<(Text, List<Number>)> = [
    ("of claim 1 or 3", [1, 3]),
    ("of claim 2 or claim 4", [2, 4]),
    ("of any of claims 1, 2 and 4", [1, 2, 4]),
    ("as claimed in any one of claims 2 to 4", [2, 3, 4]),
    ("of claims 1–2 or 4", [1, 2, 4]),
    ("of any preceding claim", [1, 2, 3, 4]),
    ("according to one of the previous claims", [1, 2, 3, 4]),
    ("of the preceding claim", [4]),
  ]

  for (words, parents) in cases {
    reading = fifth("The pot {words}, wherein it has 2 feet.")
    expect reading.content.parents.keys() == parents
    expect texts(reading) == ["it has 2 feet"] and not reading.has_doubtful_parents
  }
}

test "what comes before the reference is kept if it adds anything" {
  reading = fifth("A kit comprising a lid and the pot of claim 1.")
  expect texts(reading) == ["A kit", "a lid and the pot of claim 1"]
  expect reading.content.parents.keys() == [1]
}

test "a reference that may have been misread is marked" {
  expect fifth("The pot of claims 2 and 3, wherein it is blue.").has_doubtful_parents
  expect fifth("The pot of claim 3, with the float of claim 4.").has_doubtful_parents
  expect fifth("The pot of the first claim, wherein it is blue.").has_doubtful_parents
}

test "a wrapped line that starts with a number doesn't start a claim" {
  readings =
    readings_of("1. A soil with a pH of\n7.\n2. The soil of claim\n1, with\n3.5 g of lime.")
  expect readings.map(it => texts(it)) == [["A soil with a pH of 7"], ["with 3.5 g of lime"]]
}

test "canceled claims are left out, and can't be a parent" {
  start = "1. A pot.\n2. (Canceled)\n3-4. (Cancelled)\n"
  readings = readings_of(start + "5. The pot of claims 1-4, wherein it is blue.")
  expect readings.map(it => (it.number, texts(it))) == [(1, ["A pot"]), (5, ["it is blue"])]
  expect readings[1].content.parents.keys() == [1]
  expect readings_of(start + "5. The pot of claim 2.") fails Refusal.no_such_parent(2, 5)
}

test "no text makes it panic" (first: Text, second: Text) {
  _ = readings_of("1. {first}\n{second}\n2. {second} claim 1 {first}") catch _ { return }
}

test "a wrapped line that starts with a number and ends in 'deleted' is part of its claim" {
  reading = fifth("The pot of claim 1, wherein a log is kept until\n5 days after it is deleted.")
  expect texts(reading) == ["a log is kept until 5 days after it is deleted"]
}

test "a claim's numbered steps aren't claims" {
  readings = readings_of("1. A method comprising:\n1) heating; and\n2) cooling.")
  expect readings.map(it => texts(it)) == [["A method", "1) heating", "2) cooling"]]
}

test "a run of canceled claims, as the US office prints it, isn't a claim" {
  expect readings_of("1.-20. (canceled)\n21. A pot.").map(it => it.number) == [21]
}

// Each is a claim's text, which has none of the words that join features.
const bodies = [
  "A pot that holds 3.5 litres",
  "A log of 2 orders that stays until 5 days after it is deleted",
  "A method: 1) heating; 2) cooling; 3) canceled",
  "A recipe: 1. mix; 2. bake; 3. serve (hot)",
]

const cancellations = [
  "FROM. (Canceled)", "FROM. Deleted.", "FROM. (Cancelled) A lid.", "FROM-TO. (Canceled)",
  "FROM.-TO. (canceled)", "Claims FROM to TO (Cancelled)",
]

// `breaks` has a bit for each space, which says whether the line wraps there.
data Typeset { body: u8, breaks: u16, cancellation: u8? }

fn words_of(text: Str) -> List<Text> { text.split(' ').list().map(word => bare(word)) }

test "however they're wrapped, pasted claims keep their numbers and every word" (
  claims: List<Typeset>,
) {
  var text = "What is claimed is:", expected = List<(Int, List<Text>)>(), number = 1
  for it in claims[..min(claims.size, 6)] {
    body = bodies[Int(it.body) % bodies.size]
    expected.push((number, words_of(body)))
    text.add("\n{number}.")
    for at, word in body.split(' ').list() {
      text.add(if (Int(it.breaks) >> at) & 1 == 1 { "\n{word}" } else { " {word}" })
    }

    text.add(".")
    number += 1
    form = cancellations[Int(it.cancellation else continue) % cancellations.size]
    text.add("\n" + form.replace("FROM", "{number}").replace("TO", "{number + 1}"))
    number += 2
  }

  readings = readings_of(text)
  expect readings.map(it => (Int(it.number), words_of(texts(it).join(" ")))) == expected
}

test "a wrapped claim is flagged just when one of its later lines starts as a claim does" {
  for (line, is_flagged) in [
    ("14) that fold", true), ("7.", true), ("Claim 9: A tub", true), ("1) heating", true),
    ("3.5 g of lime", false), ("5 days", false), ("3:1 by weight", false), ("a lid", false),
  ] {
    readings = readings_of("1. A pot.\n2. The pot of claim 1 with\n{line}\nand more.\n3. An urn.")
    expect readings.map(it => it.has_doubtful_end) == [false, is_flagged, false]
  }
}

test "a claim that lacks the stop after its number is run into the one above, which is flagged" {
  readings = readings_of("1. A pot.\n2 (New) A tub.\n3. An urn.")
  expect readings.map(it => (it.number, it.has_doubtful_end)) == [(1, true), (3, false)]
}

test "the first claim is found after a heading, whatever its number and wherever its text begins" {
  for (text, number) in [("1.\nA pot.", 1), ("21. A pot.", 21)] {
    expect readings_of("What is claimed is:\n{text}").map(it => Int(it.number)) == [number]
  }
}

test "no parent is left out for want of a space, or for a long dash" {
  expect fifth("The pot of claim 1,2 or 3, wherein it is blue.").content.parents.keys() == [1, 2, 3]
  expect fifth("The pot of claim 1 or 3—4, wherein it is blue.").content.parents.keys() == [1, 3, 4]
}

test "a quantity that follows the reference stays in its feature" {
  reading = fifth("The pot of claim 1, 2.5 litres in size.")
  expect reading.content.parents.keys() == [1] and texts(reading)[0].ends_with("2.5 litres in size")
}

const plain_references: List<(Text, List<Number>)> = [
  ("claim 2", [2]),
  ("claim 1 or 3", [1, 3]),
  ("claim 1,2 or 4", [1, 2, 4]),
  ("any of claims 1,3", [1, 3]),
  ("claim 1 or 3—4", [1, 3, 4]),
  ("any of claims 2‑4", [2, 3, 4]),
  ("any preceding claim", [1, 2, 3, 4]),
  ("the preceding claim", [4]),
]

const odd_references: List<(Text, List<Number>)> = [
  ("claim 1/2", [1, 2]),
  ("claim 1 or 2/3", [1, 2, 3]),
  ("the immediately preceding claim", [4]),
  ("either of the two preceding claims", [3, 4]),
  ("any preceding claim except 3", [1, 2, 4]),
  ("any of claims 1 to 4, excluding 2", [1, 3, 4]),
]

const plain_endings = [", wherein it is blue", " wherein it is blue", " having legs", ", with legs"]
const odd_endings = [",wherein it is blue", ", 3 of whose legs fold", ", 2.5 m tall", ", 10% clay"]

test "a reference is read rightly or else flagged, and the words after it are kept" {
  all = plain_references + odd_references
  for at, (words, parents) in all {
    for ending in plain_endings.map(it => (it, true)) + odd_endings.map(it => (it, false)) {
      (tail, is_plain) = ending
      reading = fifth("The pot of {words}{tail}.")
      expect reading.has_doubtful_parents or reading.content.parents.keys() == parents
      expect texts(reading).join(" ").ends_with(tail.replace(",", "").replace("wherein", "").trim())
      if is_plain and at < plain_references.size { expect not reading.has_doubtful_parents }
    }
  }
}

test "a lead-in stays at the front of the next feature, and the short name skips it" {
  readings = readings_of("""
    1. A system comprising: a processor; and a memory.
    2. The system of claim 1, wherein the operations further comprise: estimating a state; and lowering a threshold.
    3. The system of claim 1, the operations further comprising activating a pump.
    4. The system of claim 1, further comprising a fan.
    """)
  expect readings.map(it => texts(it)) == [
    ["A system", "a processor", "a memory"],
    ["the operations further comprise: estimating a state", "lowering a threshold"],
    ["the operations further comprising activating a pump"],
    ["a fan"],
  ]
  expect readings.map(it => it.content.title)
    == ["System", "Estimating state", "Activating pump", "Fan"]
}

const lead_in_verbs = [
  "comprise", "comprises", "comprising", "comprised", "include", "includes", "including",
  "included",
]

test "whatever its words and wherever it stands, a lead-in is kept whole with what follows it" {
  subject = each("the base", "said base further", "The second base (12) also")
  lead_in = "{subject} {lead_in_verbs[each(0..lead_in_verbs.size)]}{each(":", ";")}"
  expected: List<Text> = ["{lead_in} a foot", "a drain"]
  for joint in [", ", ", wherein ", " in which ", ", characterized in that "] {
    reading = fifth("The pot of claim 1{joint}{lead_in} a foot; and a drain.")
    expect texts(reading) == expected and reading.content.title == "Foot"
  }

  for joint in ["; ", "; and ", ", and wherein "] {
    reading = fifth("A tub comprising: a lid{joint}{lead_in} a foot; and a drain.")
    expect texts(reading)[..2] == ["A tub", "a lid"] and texts(reading)[2..] == expected
  }

  nested = fifth("The pot of claim 1, wherein {lead_in} {lead_in} a foot.")
  expect texts(nested) == ["{lead_in} {lead_in} a foot"] and nested.content.title == "Foot"
}

test "words that aren't a lead-in, or that nothing is cut from, are a feature like any other" {
  cases: List<(Text, List<Text>, Text)> = [
    ("the base comprises a foot", ["the base comprises a foot"], "Base"),
    ("the base has: a foot", ["the base has", "a foot"], "Base"),
    ("a base includes: a foot", ["a base includes", "a foot"], "Base"),
    (
      "thermal insulation includes: wool",
      ["thermal insulation includes", "wool"],
      "Thermal insulation",
    ),
    ("the lid is included", ["the lid is included"], "Lid"),
  ]

  for (words, features, title) in cases {
    reading = fifth("The pot of claim 1, wherein {words}.")
    expect texts(reading) == features and reading.content.title == title
  }
}

test "a claim's own opening can be a lead-in, and what follows it doesn't name the subject" {
  readings = readings_of("""
    1. The pot comprising: a metal base; and a rim.
    2. The metal pot of claim 1, wherein the rim is rolled.
    3. The pot of claim 1, wherein the rim is flat.
    4. The red pot of claim 1, further comprising a lid.
    """)
  expect readings.map(it => texts(it)) == [
    ["The pot comprising: a metal base", "a rim"],
    ["The metal pot of claim 1", "the rim is rolled"],
    ["the rim is flat"],
    ["The red pot of claim 1, further comprising a lid"],
  ]
}

test "an opening that picks one of the independent claim's two choices is a feature" {
  readings = readings_of("""
    1. A metal or plastic pot comprising: a base; and a rim.
    2. The plastic pot of claim 1, wherein the rim is rolled.
    3. The pot of claim 1, wherein the base is flat.
    4. The metal or plastic pot of claim 1, wherein the base is round.
    """)
  expect readings[1].content.parents.keys() == [1]
  expect readings[1..].map(it => texts(it)) == [
    ["The plastic pot of claim 1", "the rim is rolled"],
    ["the base is flat"],
    ["the base is round"],
  ]
}

// Each has an independent claim's name, the openings that narrow it, and some that don't.
const choices: List<(Text, List<Text>, List<Text>)> = [
  (
    "A metal or plastic pot",
    ["The metal pot", "A Plastic pot", "The red plastic pot"],
    ["The pot", "A plastic or metal pot"],
  ),
  ("A pot of metal, or plastic", ["The pot of plastic", "The metal pot"], ["The pot"]),
  ("A kit or a set", ["The kit", "A set"], ["The kit or set"]),
  ("A tall or squat pot or tub", ["The tall pot or tub", "The tub"], ["The pot or tub"]),
  ("A pot with one or more feet", [], ["The pot", "The pot with one or more feet"]),
  ("A plastic pot", [], ["The plastic pot"]),
]

const choice_references = [
  "of claim 1",
  "according to claim 3",
  "of any one of claims 1 to 3",
  "as claimed in any preceding claim",
]

const choice_endings: List<(Text, List<Text>)> = [
  ("", []),
  (", wherein it is blue", ["it is blue"]),
  (", further comprising a lid", ["a lid"]),
  (" having legs", ["having legs"]),
  (", the base further comprising a foot", ["the base further comprising a foot"]),
]

test "an opening is a feature of its own just when it narrows a choice, whatever comes after it" {
  (name, narrower, same) = choices[each(0..choices.size)]
  reference = choice_references[each(0..choice_references.size)]
  above = "1. {name}, comprising: a base.\n2. The device of claim 1.\n3. The device of claim 2.\n"
  for opening in narrower + same {
    for (ending, features) in choice_endings {
      reading = readings_of("{above}4. {opening} {reference}{ending}.")[3]
      kept: List<Text> = if narrower.has(opening) { ["{opening} {reference}"] } else { [] }
      expect texts(reading) == kept + features
    }
  }
}

test "a choice counts in whichever independent claim it's inherited from, and in no other" {
  above = "1. A plastic pot.\n2. A metal or plastic pot.\n3. The pot of claim 1 or 2.\n"
  expect texts(readings_of(above + "4. The plastic pot of claim 3.")[3])
    == ["The plastic pot of claim 3"]
  expect texts(readings_of(above + "4. The plastic pot of claim 1.")[3]).is_empty()
}

fn refusal_of(text: Str) -> Text? {
  _ = readings_of(text) catch refusal { return refusal.reason() }
  none
}

test "any claim that's refused is named, along with the parent that it can't have" {
  (number, parent) = (each(3..=6), each(1..=7))
  reason =
    refusal_of("1. A pot.\n2. (Canceled)\n3. A tub.\n{number}. The pot of claim 1 or {parent}.")
  expect (reason is none) == (number != 3 and parent is 1 | 3)
  said = (reason else return).lower_ascii()
  expect said.contains("claim {number}")
  if number != 3 { expect said.contains("claim {parent}") }
}

test "a claim is read as if its bracketed words had never been there, wherever they stand" {
  for text in [
    "The pot of claim [[2]] 1, further comprising a lid.",
    "The pot of claim 1 [[or 2]], further comprising a lid.",
    "The [[red]] pot of claim 1, further comprising a [[cap; and\n6. a]] lid [[of claim 3]].",
    "[[(Canceled)]] (Currently Amended) The pot of claim 1, further comprising a lid.",
  ] {
    expect fifth(text) == fifth("The pot of claim 1, further comprising a lid.")
  }
}

test "an unclosed bracket in one claim doesn't delete up to a later claim's brackets" {
  readings = readings_of("1. A [[pot.\n2. A tub.\n[[9.]] 3. A [[red]] urn.")
  expect readings.map(it => (it.number, texts(it)))
    == [(1, ["A [[pot"]), (2, ["A tub"]), (3, ["A urn"])]
}

test "a sequence keeps its number, and a ratio both of its own" {
  readings = readings_of("""
    1. An antibody comprising: a heavy chain of SEQ ID NO: 1; and a light chain of SEQ ID NO: 2.
    2. The antibody of claim 1, wherein the linker is SEQ ID NO: 3.
    3. A soil comprising: 10% bark; and peat and sand in a ratio of 3 : 1.
    """)
  expect readings.map(it => texts(it)) == [
    ["An antibody", "a heavy chain of SEQ ID NO: 1", "a light chain of SEQ ID NO: 2"],
    ["the linker is SEQ ID NO: 3"],
    ["A soil", "10% bark", "peat and sand in a ratio of 3 : 1"],
  ]
}

// What may stand on each side of a colon.
type Side = label | number | other

const before_colons: List<(Text, Side)> = [
  ("SEQ ID NO", :label), ("Seq Id No.", :label), ("SEQ ID NOs", :label), ("seq id NOS.", :label),
  ("SEQ.ID.NO", :label), ("(no", :label),
  ("3", :number), ("(0.5", :number), ("1:2", :number), ("30%", :number),
  ("amino", :other), ("casinos", :other), ("NO2", :other), ("R1", :other), ("piéno", :other),
  ("feet (12)", :other),
]

const after_colons: List<(Text, Side)> = [
  ("1", :number), ("2.5 by weight", :number), (".5", :number), ("70%", :number), ("4-6)", :number),
  ("X", :other), ("a lid", :other), ("R2", :other),
]

test "a colon cuts, unless it follows NO or stands between two numbers, however it's spaced" {
  (before, left) = before_colons[each(0..before_colons.size)]
  for (after, right) in after_colons {
    for colon in [": ", " : ", ":\n", "\n: "] {
      is_uncut = left == :label or (left == :number and right == :number)
      whole = "it has {before}{colon.replace("\n", " ")}{after}"
      expected: List<Text> = if is_uncut { [whole] } else { ["it has {before}", after] }
      for opening in ["A tub comprising:", "The pot of claim 1, wherein"] {
        features = texts(fifth("{opening} it has {before}{colon}{after}; and a rim."))
        expect features.filter(it => it != "A tub") == expected + ["a rim"]
      }
    }
  }
}

test "'further' isn't a feature after a spaced comma, or after 'and'" {
  readings = readings_of("""
    1. A pot comprising: a base.
    2. The pot of claim 1 , further comprising a lid.
    3. The pot of claim 1 and further comprising a lid.
    """)
  for it in readings[1..] {
    expect texts(it) == ["a lid"] and it.content.title == "Lid" and it.content.parents.keys() == [1]
  }
}

test "however 'further comprising' is joined to a reference, only what follows it is a feature" {
  (words, parents) = plain_references[each(0..plain_references.size)]
  for joint in [" ", ", ", " , ", "\n, ", " and ", ", and ", " , and\n", "; and "] {
    for phrase in ["further comprising", "Further Comprising:", "further including"] {
      reading = fifth("The pot of {words}{joint}{phrase} a lid.")
      expect texts(reading) == ["a lid"] and reading.content.title == "Lid"
      expect reading.content.parents.keys() == parents and not reading.has_doubtful_parents
    }
  }
}

// These have a comma wherever one sways the reading.
const with_commas = [
  "The pot of claim 1, further comprising a lid, a foot, and a drain.",
  "The pot of claims 1, 2, or 4, wherein it has feet (12,\n14), which fold.",
  "The pot of claim 1,2 or 3, 3 of whose legs fold.",
  "The pot of the preceding claim, 3 of whose legs fold.",
  "The pot of claim 1 [[or 2]], with 1,000 holes [[and a lid]], each round.",
  "A metal, or plastic, tub, comprising, in order: 1) a base,\n2) a rim.",
]

test "spaces before commas never change how a claim is read" {
  text = with_commas[each(0..with_commas.size)]
  for space in [" ", "  ", "\t", "\u{a0}", "\n"] {
    expect fifth(text.replace(",", "{space},")) == fifth(text)
  }
}
