# Patent Claim Tree

This is a web page for examining patent claims. Claims build on each other, so claim 9 may silently
include everything in claims 4 and 1. You enter the claims, and record which of their features you
have found in which earlier documents. The page then spells out all that each claim includes, and
tells you whether one document covers it, only a combination does, or a feature is still unfound.

It has no server, and your work stays in your browser. It's written in Stet, whose pages are
experimental, and it has been tried only in Chromium.

## The words that it uses

- A **feature** is one thing that a claim requires. Feature 4.2 is the second of claim 4's own.
- A claim's **parents** are the claims that it depends on, and a **link** is the arrow from one of
  them. A claim with no parents is **independent**.
- A **chain** runs from a claim up through one parent at a time, to an independent claim. A claim on
  "claim 2 or 3" has more than one, and each is one of its **alternatives**.
- A **document** is an earlier publication. The documents are numbered D1, D2 and so on.
- A **wire** is a line from a document to a feature, by which you record that the document discloses
  that feature. It can carry a **passage**, such as "fig. 2", which says where.
- A **socket** is one of the small circles to the right of a feature, which has one for each
  document. Clicking it makes that document's wire, and clicking it again removes the wire.

## A worked example

1. Run `stet run` in this folder, which needs Node 22.15 or later, and open http://127.0.0.1:8080.
   The page opens on a made-up application about a plant pot.
2. Choose "Paste claims…" from the File menu, and paste these lines.

       1. A stool comprising: a seat; and a leg.
       2. The stool of claim 1, wherein the leg folds.
       3. The stool of claim 2, further comprising a strap.

   The preview shows how each claim was cut into features. Click "Start a new application", and
   then "Replace" if you're asked. The diagram now has a box for each claim.
3. Click "Add document", type the name "Abbott", and click "Save document". That is D1. Add "Baker"
   in the same way, which is D2.
4. Suppose that Abbott shows a stool with a seat and a leg. Click the first socket beside each of
   1.1, 1.2 and 1.3, which wires them to D1.
5. Suppose that Baker shows a folding leg. Click the second socket beside 2.1, which wires it to D2.
6. Read the verdict at the foot of each box. If claim 3 is cut off, click "Show all", which is the
   last button in the diagram's bottom corner.

   | Claim | Its box says | What that means |
   |-|-|-|
   | 1 | D1 alone | One document covers it, since Abbott has all three of its features. |
   | 2 | D1 + D2 combined | Only a combination covers it, since it includes claim 1's features too. |
   | 3 | 3.1 unfound | Nothing covers it, since no document is wired to the strap. |

7. Click the heading of claim 3's box. The panel beside the diagram lists all five of its features,
   and what each document lacks.

## What else you can do

- You can **enter a claim by hand** with "Add claim", or by pressing C. Pressing D adds a document.
- To **link two claims,** drag the earlier one's ⊕ to the later one. To cut a link, select the
  dependent claim and click the scissors.
- To **work through one document,** click its card at the top of the diagram. Its panel lets you
  tick off features and note their passages. Dragging the card to a feature makes a wire too.
- To **choose the document that you argue from,** tick "Main document" in its panel.
- To **take in an amendment** and keep your search, choose "Paste amended claims…" from the File
  menu. That menu also saves and opens applications, and downloads a report.
- The **overview,** which fills the panel while nothing is selected, lists the claims under a
  heading for each kind of verdict. Select a claim to switch between its alternatives.
- The **two charts** set each alternative, and each feature, against each document.
- Drag the paper to pan, and pinch or Ctrl+scroll to zoom. Ctrl+Z undoes a change.

## Its rules

### What's proved

These hold for every set of claims, documents and wires. They're about the answers that the page
works out from the claims as it has them. Passing on what you click or type, and drawing the
answers, are only tested, and so is nearly all the reading of pasted text.

**Claims and verdicts** (patent.stet, expansion.stet and verdict.stet)

- A claim depends only on earlier claims that exist. A wire's document exists, and so does the main
  document. A file, or the work that's saved in the browser, is checked for this each time that
  it's read, and is refused if it fails.
- An expanded claim has exactly its own features and those along one chain. If you pick a chain,
  that's the one that's expanded.
- It's covered by one document just when it has features and some document is wired to them all.
  Exactly those documents are named.
- It's covered by a combination just when every feature has a wire, but no document has them all.
  The combination that's named has every feature, and needs each of its documents.
- If any of its features have no wire, exactly those are named as unfound.

**Alternatives** (survey.stet and standing.stet)

- Each alternative that's listed is a real chain, and is judged by itself.
- A chain that isn't listed has the same kind of verdict as one that is, and the same documents
  covering it alone. Its combination or its unfound features may differ.
- A claim as a whole gets a kind of verdict only if each of its chains gets that kind.
- The overview says "Covered by one document" just when the same document covers all of a claim's
  alternatives. The line beneath "Alternatives differ" has just the claims where some alternatives
  are covered by one document, and some aren't.
- However many claims there are, they're all judged, unless twelve or more documents each have all
  of some independent claim's features. Then the page may refuse a change, an amendment or a file,
  for the limit of 2,100 rows that's under "Rules beyond the brief".

**Lists and charts** (verdict.stet, chart_rows.stet and reach.stet)

- The overview lists exactly the features that have no wire, each once and in order. The feature
  chart calls the same ones unfound.
- In the coverage chart and a claim's panel, a document lacks exactly the features that it isn't
  wired to. It's shown as having everything just when the verdict names it as covering that chain.
- A document's panel says that it covers a claim just when it covers all of that claim's chains, and
  "some alternatives" just when it covers some but not all.

**The main document** (verdict.stet and change_harms.stet)

- A combination starts with the main document, unless every set of documents that covers the chain
  would still do so without it. The others are in number order.
- Choosing a main document, or none, leaves each claim under the same heading. Each alternative
  keeps its kind of verdict, its unfound features and the documents that cover it alone.
- No edit makes a document main but choosing it, and none ends that but deleting it or changing the
  choice. Undo and opening a file are only tested.

**Edits** (changes.stet, change_rules.stet, change_harms.stet and claim_draft.stet)

- An edit to the claims, documents or wires does what it names, and leaves all the rest as it was.
  A wire that's put back may also get the passage that it had before the last change.
- Apart from the limit above, and a change in another tab, an edit is refused only if something
  that it needs is missing, a claim's number is taken, or a claim would depend on one that isn't
  earlier.
- Deleting a dependent claim leaves every other claim with its own features and wires, and with its
  old chains, less that claim. Renumbering a claim leaves the same chains under the new number.
- When a claim's form is saved, a reworded feature has no wires unless "Keep its wires" is ticked.
  Every other feature has the wires and passages that it had in the form. Each keeps its "New" mark.
- The number that's picked for a new claim or document isn't among those that are given as in use.

**Amendments** (amendment.stet and amendment_rules.stet)

- An amendment leaves just the claims that were read from the listing, with their parents, and with
  their words unless "Keep my features" is ticked. The title, the documents and the main one stay.
- Each feature has exactly the wires and passages of one old feature, or none. That feature had the
  same words, unless you chose it.
- A claim with the same number, and the same features in the same order, keeps each one's wires and
  passages, unless you chose another source for it. That a changed or renumbered claim keeps any
  wires is only tested, and so is that a feature gets the source that you chose.
- Each wired old feature is listed as lost, or else some feature has its wires.
- A feature is marked "New" just when no old feature had its words.
- Apart from the limit above, any claims that were read can be taken in, if each has its own number
  and comes after its parents.

**Pasted lines** (listing.stet)

- Once a paste's spacing and double brackets are dealt with, each line is in one claim's lines or in
  the list of those left out, unless it's taken for a bare cancellation. Which of those it is, and
  that the preview shows them, are only tested.

### What's only tested

- **Reading pasted claims.** That's a guess from English wording, so check the preview against your
  text. It flags the references that it isn't sure of, and quotes the lines that it leaves out.
  Generated listings check where claims start and end, and that blank lines and spaces before commas
  change nothing.
- **What counts as the same words,** both for a rewording and in an amendment.
- **What the page draws and says:** the boxes, lines, panels, charts and report. The overview, the
  coverage chart, what each document lacks and what it covers are read back against a slow model, on
  nine small applications.
- **The controls and forms,** with Undo, saving, files and two tabs at once. That includes just when
  a passage returns, and that an open form keeps each feature's old words, wires and tick together.
  It also includes that a form left open doesn't wire a new document that has taken a deleted one's
  number, and that a claim is saved with just the parents that its form shows.
- **That a combination has the fewest documents,** when four or fewer will do. If it starts from the
  main document, it's the fewest of those that need that one. If it leaves that out, it's the same
  as with none. All are compared with a slow model.
- **The counts of alternatives,** and that up to twelve are each listed. Both are compared with a
  slow model that lists every chain.
- **That the limit falls just past 2,100 rows.**
- **An amendment's matching:** the closest claim, each feature's source, the short name, and what
  "Keep my features" takes. All are compared with a slow model.

## Rules beyond the brief

- Claims keep their numbers, so deleting one leaves a gap. Its dependent claims then depend on its
  parents. If it had none, they drop the alternatives that began with it, or become independent if
  they have no other parent. That can leave one covered, so a notice says that they lost its
  features.
- Nothing covers a claim that has no features at all.
- If each of a claim's alternatives is covered by one document, but no document covers them all, the
  overview says "One document per alternative". If they get different kinds of verdict, it says
  "Alternatives differ", and beneath that, which of those claims have an alternative that's covered
  by one document.
- When claims are wholly out of view in the diagram, a button says how many, and fits them all in.
  The diagram can shrink to a tenth of its size, or further if it takes that to fit.
- A feature belongs to one claim, so the same words in two claims are wired separately.
- A claim is never saved with other parents than its form shows. So it can't be saved while "Depends
  on" holds text, other than spaces, that you haven't picked from the list. The form says so, and
  keeps what you typed.
- Saving a reworded feature removes its wires and passages, unless you tick "Keep its wires". A
  change of capitals, or of the space between words or before a comma, isn't a rewording. Joining or
  splitting a word is one, since "1 5 mm" isn't "15 mm". Typing the old words back clears the tick.
- If a change only removes a wire, and the very next one puts that wire back, its passage returns.
  Any control will do for either, and Undo and Redo count as changes. After any other change, one in
  another tab or a reload, the wire returns empty. So does one that was lost to a rewording.
- "Combination" means only that the documents have every feature between them. Whether combining
  them was obvious, and whether they are really earlier, is for the examiner.
- "Any preceding claim" doubles the chains with each claim. Past twelve, those with the same kind of
  verdict and the same covering documents share a row, which shows one of them, and names only that
  one's unfound features or combination. Any chain can still be expanded, by picking a parent at
  each fork. Counts stop at a trillion.
- A change or a file that would give one claim over 2,100 such rows is refused, so that the page
  can't hang on it. That takes at least twelve documents that each lack no feature of some
  independent claim. No document lacks a feature of a claim that has none. Even a deletion can be
  refused this way, if it would set apart chains that were alike.
- The browser keeps one application. A reload, or a change in another tab, clears Undo. A tab that
  missed another's change refuses its own next one, and shows the newer work.
- The browser's ordinary storage is all that it uses, so a browser that's killed can lose its last
  minute. Saved work that can't be read is set aside under the key "patent.unread" at the next
  change, and the page offers no way to get it.
- The title and the passages are saved when you pause or leave the field. The browser asks before
  you leave a half-filled form, or work that it had no room to save.
- A wire or a link that's let go outside the diagram does nothing.

## The main document

Two rules must always hold.

- Choosing a main document changes only which combination is named, and its order. Each claim stays
  under the same heading, with the same unfound features and the same documents covering it alone.
- The main document is always one that you chose, and that still exists.

At most one document is main. Its card says "Main", and its line in the report ends in "[Main]".
Ticking or unticking is one step for Undo. The choice is saved with the application, and survives an
amendment. The example, a new application and older saved work have none. Deleting the main document
leaves none, even if a new one takes its number.

- **A combination starts from it,** and adds the fewest others that supply what it lacks, in number
  order, as in "D2 + D1 + D4". Past three others, they needn't be the fewest.
- **A combination still needs each of its documents,** so the others are chosen from those that
  leave the main one a feature of its own. That can take more of them than filling its gaps would.
- **It's left out where no combination could need it,** because it has none of that alternative's
  features, or whatever fills its gaps has them all too. The combination is then the one that's
  named with no main document.

## How pasted claims are read

These rules are for both forms. They go by the words alone, so check the preview. Two must always
hold.

- Apart from blank lines, cancellations and double brackets, each pasted line goes into a claim or
  is quoted as left out.
- Blank lines, and spaces before commas, never change how a listing is read.

The rest are these.

- **A claim starts** at a line that begins as "4.", "4)" or "Claim 4:" does, if it's the first such
  line, or the line above is a cancellation or ends in "." or ")", or its number is the next and has
  words after it. Canceled claims count toward which number is next, and a range counts up to its
  highest. A claim's own numbered steps stay in it.
  - Any other such line is joined to the claim above, which the preview flags with "Check where it
    ends". That includes numbered steps. It's also flagged for a line that starts with any number
    just after a full stop, such as "3 (New) The pot…".
  - A wrapped line is still taken for a claim, with no flag, if it happens to have the next number,
    or to follow a "." or a ")".
- **Lines are left out** if they come before the first claim, or between a cancellation and the next
  claim. The preview quotes them, and you may still accept. It also quotes a cancellation's own line
  if that has any other words.
  - So after a cancellation, "3 (New) The pot…", with no full stop, is only quoted. So is a claim
    that follows a footer there, if its number isn't the next.
  - A footer that follows a claim which isn't canceled is read as part of that claim, with no flag,
    unless it starts with a number as above.
  - A wrapped line that reads as a canceled range, such as "3 and 4 deleted.", is taken for one.
- **A claim is cut into features** at each colon and semicolon, before "wherein", and at its first
  "comprising". But it isn't cut at a colon that follows the word "NO" or "NOs", in any capitals and
  with or without a full stop, nor at one between two numbers, as in "3 : 1" or "30% : 70%".
  - The number before the colon is in digits, with no letters, and what follows has only to start
    with a number. So "R1: 2", "3 parts : 1 part" and "SEQ ID: 1" are still cut, and "step 1: 3D
    printing" isn't.
  - Saved work isn't cut afresh. If it has "SEQ ID NO" and "1" as two features, an amendment makes
    them one "New" feature, whose source you can choose.
- **"Further comprising"** after a reference is dropped, with any comma or "and" before it. Other
  words there become a feature, as in "additionally comprising" or "not comprising".
- **A space or a line break before a comma** is removed from the claim's words.
- **Whatever is in [[double brackets]]** is deleted first, in every paste, even across lines. Each
  "]]" closes the nearest "[[" that's still open, and an unclosed "[[" is ordinary text. No space is
  left between a word and the comma or stop that followed the deletion.
- **Struck-out words must be removed by hand.** Pasting loses the line through them, so they'd be
  read as part of the claim.
- **A lead-in** is a piece that begins with "the" or "said" and ends in a form of "comprise" or
  "include", such as "the operations further comprise:". It stays, whole, at the front of the next
  feature, and the short name skips it.
  - Other introductions still become features, such as "the base has:", "each leg includes:", "the
    method comprises the steps of:" and "A method of potting, the method comprising:".
  - A real feature can fit the rule. Then "the lid is included;" or "The red pot of claim 1, further
    comprising" is joined to the next, with all its words.
- **An opening** such as "The pot of claim 1" is dropped if it only repeats words from the name or
  the first feature of the independent claim above. But if that feature says "X or Y", and the
  opening has one of those two words without the other, the opening is a feature of its own.
  - X and Y are the single words on either side of "or", not counting "a", "an", "the" or "said".
    So "The metal pot" still loses "metal" after "A metal, glass or plastic pot", "A metal and/or
    plastic pot" or "A plastic or cast metal pot". Add that feature by hand.
  - Every claim that repeats the one word gets the feature, even if its parent has it already.
- **A paste is refused** if a claim gives as its parent its own number, or that of a claim that's
  later, canceled or missing. The message names both. A range such as "claims 1 to 4" just skips
  those.

## How an amendment is taken in

"Paste amended claims…" takes the whole new listing, and reads and refuses it as it would a new
application. Accepting replaces all the claims, keeps the title and documents, and is one step for
Undo. "Same words" ignores capitals and spacing, as for a rewording.

- **A claim's closest claim** is the old one that has the most of its own features, in the same
  words. A feature that the pasted claim repeats counts each time. If several tie, or none has any,
  it's the one among them with its number, or else there's none. If their first features have the
  same words, it keeps that claim's short name.
- **A feature's source** is the old feature whose wires and passages it takes. With no source it has
  no wires. The same words are looked for in these places, up to the first that has any:
  1. The closest claim. Repeated words pair off in order, and a surplus takes the last.
  2. The old claims that depended on that one, directly or not.
  3. All the old claims.

  If 2 or 3 has several matches that are wired to the same documents, whatever their passages, the
  lowest numbered is taken. If they differ there's no source, and the preview says "Choose a
  source". You may accept without choosing. Features that share a source are wired separately.
- **The preview** has each claim's closest claim, that one's heading in the overview, and its own
  once accepted. You can change any feature's source to any old feature, or to none. The list
  shows a hundred at a time, and typing a number or some words finds the rest. Below the claims are
  the wired old features that nothing takes from.
- **"Keep my features"** gives a claim its closest claim's features, wires, passages and short name,
  in place of what was pasted. Its number and parents still come from the listing. Sources that you
  chose for the pasted features are set aside until you clear the tick.
- **Your choices are cleared** when you edit the text, or when another tab changes the claims or
  their wires.
- **"New"** marks a feature whose words no old feature had, even if you gave it a source. It shows
  in the diagram, the claim's panel, the feature chart and the report, and changes no verdict. It's
  saved, stays with its feature through edits, even a rewording, and lasts until the next amendment.
  Older saved work has no marks.

## The code

    stet test       # needs Chromium too
    stet prove
    stet release    # writes the site to site/dist

It's all in site/src. The rules have no vars or views: they are the files named above, with outcome,
combination and matching, and their longer lemmas are in site/src/proofs. The state is in workspace,
selection, editing, wiring and viewport, and the views start from app.stet.

It uses Stet's look, data_table, sortable, panes, gestures, undo, uploads, icons, dialog, toasts,
tabs, menus, tooltips, shortcuts and combobox. Two parts that might have fitted were left:

- tree_view gives each item one parent, and a claim can have several.
- zoomable's frame is for a picture that every drag moves, and here some drags draw wires. So the
  canvas uses extra/gestures, with zoomable's buttons.
