# Reviews

## 2027-01-08, at commit 8679845

I tried the built site in Chromium, and found one bug.

### What I tried

- The reports of 120 random applications, most with a main document, against a separate model that
  tries every set of documents. All 607 alternatives agreed, including 313 combinations.
- About 75 pasted listings, with wrapped lines, page footers, status notes, canceled claims, odd
  spaces and double brackets, as new applications or as amendments.
- Double clicks, shortcuts while a form is open, a passage cut off by Undo or a reload, forms left
  open in two tabs, and replacing an application and getting it back.
- Files that were cut short, or had a loop, a loose wire, a repeated claim or a missing main
  document. Each was refused. The list of sources fits windows 390 and 1440 wide.
- Sixty documents, and both sides of the limit of 2,100 rows. With 200 claims that each depend on
  "any preceding claim", a wire takes 2.5 s, and no step took over 3.5 s.

I didn't try a killed browser, full storage or dragging.

### Bug: a pasted claim that follows canceled ones can vanish without a warning

**Input.** Paste "1. A pot comprising: a base." as a new application, and wire D1 to 1.1 and 1.2.
Then give "Paste amended claims…" this listing, which has a page's footer in it, as text that's
copied from a PDF often does.

    1. (Original) A pot comprising: a base.
    2. (Canceled)
    3-4. (Canceled)
    Page 2 of 3
    5. (New) The pot of claim 1, further comprising a lid.

**The right answer.** Claim 5 is taken in, with "a lid" new and unfound, as it is without the
footer. Failing that, the paste is refused or flagged. Claim 5 starts on its own line with its
number and a full stop, as the form asks, and it isn't canceled or in brackets.

**What it did.** The preview has only claim 1, with no warning, and says "No wires will be lost."
Once that's accepted, the overview has one claim, "Covered by one document", and under "Features
still unfound" it says "There are none." So the examiner is told that the search is over, and the
one claim that needs a search is gone.

- "Paste claims…" loses the claim too. If a claim 6 follows, that one is kept, so the gap looks like
  one more canceled claim.
- A claim also vanishes if it follows "2. (Canceled)" and lacks its full stop, as in "3 (New) The pot
  of claim 1, further comprising a lid."
- With "2-4. (Canceled)" for the two canceled lines, and "5. (New) A tub comprising: a lid.", claim
  5 is run into claim 1 with no flag. Then 1.2 is "a base. Page 2 of 3 5. (New) A tub comprising",
  and 1.3 is "a lid".

### For the owner to decide

I saw each of these, and each could mislead an examiner. They're as README.md says, or could be
meant, so I don't count them as bugs.

1. **The main document can be left out, even when it's the closest.** D1 is main and has features
   1 to 4 of six. D2 has 1, 2 and 5, and D3 has 3, 4 and 6. The page says "D2 + D3". This is the
   open question at the top of README.md.
2. **Or it can get more others than its gaps need.** D1 is main and has feature 1 of four. D2 has 1
   to 3, D3 has 4, D4 has 2, and D5 has 3. The page says "D1 + D3 + D4 + D5". The ticket's "fewest
   others that supply what it lacks" would give "D1 + D2 + D3", where D1 adds nothing.
3. **A pasted opening can lose its limitation, with no flag.** After "A pot having a lid and
   optionally a foot", "A pot having a foot according to claim 1" has no features of its own, so
   whatever covers claim 1 covers it. After "A metal, glass or plastic pot", "The metal pot of
   claim 1" loses "metal".
4. **Capitals can be the whole amendment.** Amend "A laser of 5 mW" to "A laser of 5 MW". It keeps
   its wire and passage, isn't marked "New", and is still "D1 alone".
5. **"The preceding claim" skips a canceled one.** After "2. (Canceled)", "3. The pot of the
   preceding claim" depends on claim 1, with no flag. "The pot of claim 2" would be refused.
6. **The charts' search misses much of what they show.** In the example, "D3", "alone" and
   "combined" get "No results" in the coverage chart. So do "4.1" and "para. 21" in the feature
   chart.
7. **Saved work that can't be read is out of reach.** The page says so and shows the example. The
   text is kept under "patent.unread", but nothing on the page can get it.

Earlier tickets accepted the rest. They're here in case these examples change your mind.

8. **Double brackets in chemical names delete whole claims.** With "N-[[4-chlorophenyl]methyl]urea"
   in claim 2 and "bis[2-[2-hydroxyethyl]] ether" in claim 4, claims 3 and 4 are gone, with no
   warning. Claim 2 reads "coated with N- ether".
9. **A shared row names a combination that may cover just one of its alternatives.** Take six claims
   on "any preceding claim", each with one feature, which only the document of its number has. The
   report says "Claim 6 (1 › 6, one of 16 alike): Covered only by a combination, such as D1 + D6."
   Those two cover none of the other fifteen.
10. **"Keep my features" can hide a real amendment.** Tick it for a claim that has gained "a laser".
    The preview shows the pasted words in small print, but once it's accepted there's no laser and
    no "New" mark, and the claim is still "D1 alone".
11. **Deleting an independent claim can leave its dependents covered.** Delete claim 1 of the
    example, and the report has claim 4 covered by D3 alone. Only a passing notice warns of it.
