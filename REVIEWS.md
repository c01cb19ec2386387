# Reviews

## 2027-01-08, at commit 8679845

I tried the built site in Chromium, and found one bug.

### What I tried

- The reports of 120 random applications, most with a main document, against a separate model that
  tries every set of documents. All 607 alternatives agreed, including 313 combinations.
- About 75 pasted listings, with wrapped lines, page footers, status notes, canceled claims, odd
  spaces and double brackets, as new applications or as amendments.
- Double clicks, shortcuts while a form is open, a passage cut off by Undo or a reload, forms left
  open in two tabs, and replacing an application and getting it back.
- Files that were cut short, or had a loop, a loose wire, a repeated claim or a missing main
  document. Each was refused. The list of sources fits windows 390 and 1440 wide.
- Sixty documents, and both sides of the limit of 2,100 rows. With 200 claims that each depend on
  "any preceding claim", a wire takes 2.5 s, and no step took over 3.5 s.

I didn't try a killed browser, full storage or dragging.

### Bug: a pasted claim that follows canceled ones can vanish without a warning

**Input.** Paste "1. A pot comprising: a base." as a new application, and wire D1 to 1.1 and 1.2.
Then give "Paste amended claims…" this listing, which has a page's footer in it, as text that's
copied from a PDF often does.

    1. (Original) A pot comprising: a base.
    2. (Canceled)
    3-4. (Canceled)
    Page 2 of 3
    5. (New) The pot of claim 1, further comprising a lid.

**The right answer.** Claim 5 is taken in, with "a lid" new and unfound, as it is without the
footer. Failing that, the paste is refused or flagged. Claim 5 starts on its own line with its
number and a full stop, as the form asks, and it isn't canceled or in brackets.

**What it did.** The preview has only claim 1, with no warning, and says "No wires will be lost."
Once that's accepted, the overview has one claim, "Covered by one document", and under "Features
still unfound" it says "There are none." So the examiner is told that the search is over, and the
one claim that needs a search is gone.

- "Paste claims…" loses the claim too. If a claim 6 follows, that one is kept, so the gap looks like
  one more canceled claim.
- A claim also vanishes if it follows "2. (Canceled)" and lacks its full stop, as in "3 (New) The pot
  of claim 1, further comprising a lid."
- With "2-4. (Canceled)" for the two canceled lines, and "5. (New) A tub comprising: a lid.", claim
  5 is run into claim 1 with no flag. Then 1.2 is "a base. Page 2 of 3 5. (New) A tub comprising",
  and 1.3 is "a lid".

### For the owner to decide

I saw each of these, and each could mislead an examiner. They're as README.md says, or could be
meant, so I don't count them as bugs.

1. **The main document can be left out, even when it's the closest.** D1 is main and has features
   1 to 4 of six. D2 has 1, 2 and 5, and D3 has 3, 4 and 6. The page says "D2 + D3". This is the
   open question at the top of README.md.
2. **Or it can get more others than its gaps need.** D1 is main and has feature 1 of four. D2 has 1
   to 3, D3 has 4, D4 has 2, and D5 has 3. The page says "D1 + D3 + D4 + D5". The ticket's "fewest
   others that supply what it lacks" would give "D1 + D2 + D3", where D1 adds nothing.
3. **A pasted opening can lose its limitation, with no flag.** After "A pot having a lid and
   optionally a foot", "A pot having a foot according to claim 1" has no features of its own, so
   whatever covers claim 1 covers it. After "A metal, glass or plastic pot", "The metal pot of
   claim 1" loses "metal".
4. **Capitals can be the whole amendment.** Amend "A laser of 5 mW" to "A laser of 5 MW". It keeps
   its wire and passage, isn't marked "New", and is still "D1 alone".
5. **"The preceding claim" skips a canceled one.** After "2. (Canceled)", "3. The pot of the
   preceding claim" depends on claim 1, with no flag. "The pot of claim 2" would be refused.
6. **The charts' search misses much of what they show.** In the example, "D3", "alone" and
   "combined" get "No results" in the coverage chart. So do "4.1" and "para. 21" in the feature
   chart.
7. **Saved work that can't be read is out of reach.** The page says so and shows the example. The
   text is kept under "patent.unread", but nothing on the page can get it.

Earlier tickets accepted the rest. They're here in case these examples change your mind.

8. **Double brackets in chemical names delete whole claims.** With "N-[[4-chlorophenyl]methyl]urea"
   in claim 2 and "bis[2-[2-hydroxyethyl]] ether" in claim 4, claims 3 and 4 are gone, with no
   warning. Claim 2 reads "coated with N- ether".
9. **A shared row names a combination that may cover just one of its alternatives.** Take six claims
   on "any preceding claim", each with one feature, which only the document of its number has. The
   report says "Claim 6 (1 › 6, one of 16 alike): Covered only by a combination, such as D1 + D6."
   Those two cover none of the other fifteen.
10. **"Keep my features" can hide a real amendment.** Tick it for a claim that has gained "a laser".
    The preview shows the pasted words in small print, but once it's accepted there's no laser and
    no "New" mark, and the claim is still "D1 alone".
11. **Deleting an independent claim can leave its dependents covered.** Delete claim 1 of the
    example, and the report has claim 4 covered by D3 alone. Only a passing notice warns of it.

## 2027-01-08, a second review, at commit 967bc31

I tried the built site in Chromium, where the first review didn't look, and found three bugs. The
code hasn't changed since that review, so its bug is still there.

### What I tried

- Dragging wires and links: after a zoom, a pan or a resized panel, with the wheel, a key or the
  right button partway, let go outside the diagram, and by touch in a window 390 wide. Also the
  scissors, and dragging features into another order. Each did what it should.
- The claim's form, with typed parents, bad numbers and Japanese input.
- Full storage, in one tab and in two. The page says that it couldn't save, asks before a reload,
  and still saves a file with everything. A killed browser lost a wire that was half a second old,
  as README.md allows, and kept one that was eight seconds old. Closing the tab kept a passage.
- Wiring from the feature chart when it's filtered or on its second page, and sorting a chart.
- About 45 more pasted listings, with other ways to name parents, sequences and double spacing.
- 300 claims against 20 documents. A dragged wire took 0.6 s, and an amendment's preview took 5 s.

One thing is unsettled. With a title of 245 letters, or of 90 Chinese characters, "Save to a file"
gave no file and no message, though 235 letters worked. My Chromium has no window, and one that has
may ask for a shorter name, so I don't count it.

### Bug 1: a parent that's typed into "Depends on" is dropped, and the claim can then seem covered

**Input.** In the example, press C. Type "9" into "Depends on", press Tab, give the claim the
feature "a timer", and click "Save claim". Then wire D3 to 10.1.

**The right answer.** Claim 10 depends on claim 9, so it isn't covered, since 9.2 is unfound. Failing
that, the form refuses to save until the parent is picked from its list. The field still reads "9"
when the claim is saved, and the line under it says "Leave this empty for an independent claim."

**What it did.** It saved claim 10 as independent, with no warning, and so without the seven features
of claims 1, 4 and 9. The report says "Claim 10: Covered by one document. D3 discloses every
feature."

- Typing "2 or 3", "2, 3" or "claim 4" and then Enter saves the claim at once, also as independent.
  Typing "4" and then Enter does work.
- An edit goes the same way. Edit claim 7, remove its parent, type "3", press Tab and save. It's now
  independent, and "D4 alone". On claim 3 it would need a combination.
- "Add dependent" on claim 2, with "3" typed as a second parent, saves a claim that has only claim 2.

### Bug 2: in double-spaced text, a wrapped line can be cut off and become a claim

**Input.** Give "Paste claims…" this text, with its blank lines, and accept it. Wire D1 to 1.1, 1.2
and 2.1.

    1. A pot comprising: a base.

    2. The pot of claim 1, wherein the base has feet (12,

    14) that fold flat.

**The right answer.** There are two claims, and 2.1 is "the base has feet (12, 14) that fold flat",
as it is without the blank lines. Failing that, the paste is flagged. Claim 2 stops at a comma inside
a parenthesis, and 14 isn't the next number.

**What it did.** 2.1 is "the base has feet (12", and there's an independent claim 14, "that fold
flat". The preview shows this, but flags nothing. Claim 2 is then "D1 alone", though nothing is wired
to its folding. Likewise "the soil has a pH of", a blank line and "7." loses the 7 from the feature,
and makes an empty claim 7.

### Bug 3: a space before the comma makes ", further" a feature

**Input.** Paste "1. A pot comprising: a base." and "2. The pot of claim 1 , further comprising a
lid." on two lines. Wire D1 to "A pot", "a base" and "a lid".

**The right answer.** Claim 2 has only "a lid", and is "D1 alone". That's how it's read without the
space, which changes no word.

**What it did.** Claim 2 is named ", further", its features are ", further" and "a lid", and it's
"2.1 unfound". "The pot of claim 1 and further comprising a lid" gets the feature "further" too.

### For the owner to decide

I saw each of these. They follow README.md's rules, or its warning that reading is a guess.

1. **An amended sequence can keep the old search, with no "New" mark.** The colon in "SEQ ID NO: 1"
   cuts off "1" as a feature, which then matches that number in any claim. Wire D1 to all of "1. An
   antibody comprising: a heavy chain of SEQ ID NO: 1; and a light chain of SEQ ID NO: 2." and "2.
   The antibody of claim 1, wherein the linker is SEQ ID NO: 3." Take in an amendment that swaps
   sequences 1 and 3. It says "No wires will be lost", nothing is new or unfound, and both claims
   are still "D1 alone".
2. **Some references lose a parent, with no flag.** "Claims 2 & 3" and "claim 2 or, alternatively, 3"
   depend only on claim 2, and "claims 1 thru 3" only on claim 1. The rest, such as "& 3", becomes a
   feature. A hyphen at a line's end, as in "cla-" and "im 2", makes the claim independent.
3. **A claim about insurance claims gets a parent.** "2. A method comprising: comparing a request
   with the previous claim; and paying it" depends on claim 1, with no flag. "Receiving an insurance
   claim (102)" has the whole paste refused.
4. **The word before "comprising" is cut off as a feature.** "The pot of claim 1, not comprising a
   lid" has "not" and "a lid". "Additionally comprising" gives the feature "additionally".
5. **Other status notes are read as claims.** "(Not entered)", "[Canceled]" and "(Canceled without
   prejudice)" each become an independent claim, with the note as its one feature.
6. **A number in "Depends on" can pick another claim.** If claim 2 is named "Fe3O4 float", typing "3"
   and then Enter picks claim 2. The form does show which it picked.
