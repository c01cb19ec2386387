# Patent Claim Tree

This is a web page for examining patent claims. Claims build on each other, so claim 9 may silently
include everything in claims 4 and 1. You enter the claims, and record which of their features you
have found in which earlier documents. The page then spells out all that each claim includes, and
tells you whether one document covers it, only a combination does, or a feature is still unfound.

It has no server, and your work stays in your browser. It's written in Stet, whose pages are
experimental, and it has been tried only in Chromium.

## The words that it uses

- A **feature** is one thing that a claim requires. Feature 4.2 is the second of claim 4's own.
- A claim's **parents** are the claims that it depends on, and a **link** is the arrow from one of
  them. A claim with no parents is **independent**.
- A **chain** runs from a claim up through one parent at a time, to an independent claim. A claim on
  "claim 2 or 3" has more than one, and each is one of its **alternatives**.
- A **document** is an earlier publication. The documents are numbered D1, D2 and so on.
- A **wire** is a line from a document to a feature, by which you record that the document discloses
  that feature. It can carry a **passage**, such as "fig. 2", which says where.
- A **socket** is one of the small circles to the right of a feature, which has one for each
  document. Clicking it makes that document's wire, and clicking it again removes the wire.

## A worked example

1. Run `stet run` in this folder, which needs Node 22.15 or later, and open http://127.0.0.1:8080.
   The page opens on a made-up application about a plant pot.
2. Choose "Paste claims…" from the File menu, and paste these lines.

       1. A stool comprising: a seat; and a leg.
       2. The stool of claim 1, wherein the leg folds.
       3. The stool of claim 2, further comprising a strap.

   The preview shows how each claim was cut into features. Click "Start a new application", and
   then "Replace" if you're asked. The diagram now has a box for each claim.
3. Click "Add document", type the name "Abbott", and click "Save document". That is D1. Add "Baker"
   in the same way, which is D2.
4. Suppose that Abbott shows a stool with a seat and a leg. Click the first socket beside each of
   1.1, 1.2 and 1.3, which wires them to D1.
5. Suppose that Baker shows a folding leg. Click the second socket beside 2.1, which wires it to D2.
6. Read the verdict at the foot of each box. If claim 3 is cut off, click "Show all", which is the
   last button in the diagram's bottom corner.

   | Claim | Its box says | What that means |
   |-|-|-|
   | 1 | D1 alone | One document covers it, since Abbott has all three of its features. |
   | 2 | D1 + D2 combined | Only a combination covers it, since it includes claim 1's features. |
   | 3 | 3.1 unfound | Nothing covers it, since no document is wired to the strap. |

7. Click the heading of claim 3's box. The panel beside the diagram lists all five of its features,
   and what each document lacks.

## What else you can do

- You can **enter a claim by hand** with "Add claim", or by pressing C. Pressing D adds a document.
- To **link two claims,** drag the earlier one's ⊕ to the later one. To cut a link, select the
  dependent claim and click the scissors.
- To **work through one document,** click its card at the top of the diagram. Its panel lets you
  tick off features and note their passages. Dragging the card to a feature makes a wire too.
- To **choose the document that you argue from,** tick "Main document" in its panel.
- To **take in an amendment** and keep your search, choose "Paste amended claims…" from the File
  menu. That menu also saves and opens applications, and downloads a report.
- The **overview,** which fills the panel while nothing is selected, lists the claims under a
  heading for each kind of verdict. Select a claim to switch between its alternatives.
- The **two charts** set each alternative, and each feature, against each document.
- Drag the paper to pan, and pinch or Ctrl+scroll to zoom. Ctrl+Z undoes a change.

## What's proved, and what's only tested

The page's reasoning is proved, for every set of claims, documents and wires. That covers how a
claim is expanded, which verdict it gets, what an edit may change, and which wires an amendment may
carry over. In the rules below, what follows the word **Proved** is proved, to the end of its item
unless it says otherwise. All the rest is only tested.

The proofs are about the answers that the page works out from the claims as it has them. What comes
before and after that is only tested.

- Reading pasted claims is a guess from English wording, so check the preview against your text.
  Generated listings test where claims start and end, and that their spacing changes nothing.
- What counts as the same words is only tested, and the proofs about rewordings and amendments take
  it as given.
- The controls and forms are only tested, with Undo, saving, files and two tabs at once. That
  includes that an open form keeps each feature's old words, wires and tick together.
- All that the page draws and says is only tested. The overview, the coverage chart, and what each
  document lacks and covers are compared with a slow, plain model, on nine small applications.
- Other slow models test that a combination has the fewest documents, the counts of alternatives,
  and how an amendment's claims and features are matched with the old ones.

## The rules that must always hold

No change to the program may break these. The first three are from the brief, in SPEC.md.

1. **Proved:** An expanded claim has exactly its own features and those along one chain. If you pick
   a chain, that's the one that's expanded.
2. **Proved:** Each alternative that's listed is a real chain, and is judged by itself.
3. **Proved:** An alternative is covered by one document just when it has features and some document
   is wired to them all. Exactly those documents are named. The overview says "Covered by one
   document" just when the same document covers all of a claim's alternatives.
4. **Proved:** A combination that's named has every feature, and needs each of its documents.
5. **Proved:** A claim depends only on earlier claims that exist. A wire's document exists, and so
   does the main document. A file, or the work that's saved in the browser, is checked for this each
   time that it's read, and is refused if it fails.
6. **Proved:** Choosing a main document, or none, changes no verdict but for which combination is
   named, and its order. Each claim stays under the same heading, and each alternative has the same
   unfound features and the same documents covering it alone.
7. **Proved:** The main document is always one that you chose. No edit makes a document main but
   choosing it, even if it takes a deleted one's number, and none ends that but deleting it or
   changing the choice. Undo and opening a file are only tested.
8. Apart from blank lines, cancellations and double brackets, each pasted line goes into a claim or
   is quoted as left out. **Proved:** Once spacing and brackets are dealt with, no line is lost or
   doubled, unless it's taken for a bare cancellation. Which lines go where, and that the preview
   shows them, are only tested.
9. Blank lines, and spaces before commas, never change how a listing is read. This is only tested.

## The other rules

### Verdicts

- **Proved:** An alternative is covered by a combination just when every feature has a wire, but no
  document has them all. If any features have no wire, exactly those are named as unfound. Nothing
  covers one that has no features at all.
- "Combination" means only that the documents have every feature between them. Whether combining
  them was obvious, and whether they are really earlier, is for the examiner.
- With no main document, a combination has the fewest documents, when four or fewer will do.
- A feature belongs to one claim, so the same words in two claims are wired separately.
- **Proved:** A claim as a whole gets a kind of verdict only if each of its chains gets that kind.
- If each of a claim's alternatives is covered by one document, but no document covers them all, the
  overview says "One document per alternative". If they get different kinds of verdict, it says
  "Alternatives differ". **Proved:** The line beneath that has just the claims where some
  alternatives are covered by one document, and some aren't.
- **Proved:** The overview lists exactly the features that have no wire, each once and in order. The
  feature chart calls the same ones unfound.
- **Proved:** In the coverage chart and a claim's panel, a document lacks exactly the features that
  it isn't wired to. It's shown as having everything just when the verdict names it as covering that
  chain.
- **Proved:** A document's panel says that it covers a claim just when it covers all of that claim's
  chains, and "some alternatives" just when it covers some but not all.

### Claims with many alternatives

- "Any preceding claim" doubles the chains with each claim. Up to twelve are each listed. Past that,
  those that are alike share a row, which shows one of them. Any chain can still be expanded, by
  picking a parent at each fork. Counts stop at a trillion.
- **Proved:** A chain that isn't listed has the same kind of verdict as one that is, and the same
  documents covering it alone. Its combination or its unfound features may differ from the row's.
- A change, an amendment or a file that would give one claim over **2,100 rows** is refused, so that
  the page can't hang on it. Even a deletion can be, if it would set apart chains that were alike.
  **Proved:** However many claims there are, they're all judged, unless twelve or more documents
  each lack no feature of some independent claim. No document lacks a feature of a claim that has
  none.

### The main document

- At most one document is main, and the example and a new application have none. Its card says
  "Main", and its line in the report ends in "[Main]". The choice is saved with the application, and
  ticking or unticking is one step for Undo.
- **Proved:** A combination starts with the main document, unless every set of documents that covers
  the chain would still do so without it. The others are in number order, as in "D2 + D1 + D4".
- The others are the fewest that supply what it lacks and still leave it a feature of its own, which
  can take more of them than filling its gaps would. Past three others, they needn't be the fewest.
- Where the main document is left out, the combination is the one that's named with no main one.

### The same words

Two features have the same words if they differ only in capitals, or in the space between words or
before a comma. Joining or splitting a word makes them different, since "1 5 mm" isn't "15 mm". This
decides both what's a rewording and what matches in an amendment.

### Edits

- **Proved:** An edit to the claims, documents or wires does what it names, and touches nothing
  else, but that a wire which is put back may regain its passage.
- **Proved:** Apart from the limit of 2,100 rows, and a change in another tab, an edit is refused
  only if something that it needs is missing, a claim's number is taken, or a claim would depend on
  one that isn't earlier.
- Deleting a claim leaves a gap in the numbers, and its dependent claims then depend on its parents.
  If it had none, they drop the alternatives that began with it, or become independent if they have
  no other parent. That can leave one covered, so a notice says that they lost its features.
- **Proved:** Deleting a dependent claim leaves every other claim with its own features and wires,
  and with its old chains, less that claim. Renumbering a claim leaves the same chains under the new
  number.
- **Proved:** The number that's picked for a new claim or document isn't among those that are given
  as in use.
- A claim is saved with just the parents that its form shows. So it can't be saved while "Depends
  on" holds text, other than spaces, that you haven't picked from the list. The form says so, and
  keeps what you typed.
- **Proved:** When a claim's form is saved, a reworded feature has no wires or passages unless "Keep
  its wires" is ticked. Every other feature has those that it had in the form, and each keeps its
  "New" mark.
- Typing a feature's old words back clears its "Keep its wires".
- If a change only removes a wire, and the very next one puts that wire back, its passage returns.
  Any control will do for either, and Undo and Redo count as changes. After any other change, one in
  another tab or a reload, the wire returns empty. So does one that was lost to a rewording.
- A wire or a link that's let go outside the diagram does nothing.
- When claims are wholly out of view in the diagram, a button says how many, and fits them all in.
  The diagram can shrink to a tenth of its size, or further if it takes that to fit.

### Saving, and other tabs

- The browser keeps one application. A reload, or a change in another tab, clears Undo. A tab that
  missed another's change refuses its own next one, and shows the newer work.
- A form that's left open doesn't wire a new document that has taken a deleted one's number.
- The title and the passages are saved when you pause or leave the field. The browser asks before
  you leave a half-filled form, or work that it had no room to save.
- The browser's ordinary storage is all that it uses, so a browser that's killed can lose its last
  minute. Saved work that can't be read is set aside under the key "patent.unread" at the next
  change, and the page offers no way to get it.
- Work that was saved before there were main documents or "New" marks opens with none.

### How pasted claims are read

These rules are for both "Paste claims…" and "Paste amended claims…".

- **Whatever is in [[double brackets]]** is deleted first, even across lines. Each "]]" closes the
  nearest "[[" that's still open, and an unclosed "[[" is ordinary text. No space is left between a
  word and the comma or stop that followed the deletion. A space or a line break before any comma is
  removed too.
- **A claim starts** at a line that begins as "4.", "4)" or "Claim 4:" does, if it's the first such
  line, or the line above is a cancellation or ends in "." or ")", or its number is the next and has
  words after it. Canceled claims count toward which number is next, and a range counts up to its
  highest.
- **Any other such line** is joined to the claim above, as are that claim's own numbered steps, and
  the preview flags it with "Check where it ends". It does so too for a line that starts with any
  number just after a full stop, such as "3 (New) The pot…".
- **Lines are left out** if they come before the first claim, or between a cancellation and the next
  claim. The preview quotes them, even if the paste is refused, and they don't stop you accepting
  it. It also quotes a cancellation's own line if that has any other words. So after a cancellation,
  "3 (New) The pot…", with no full stop, is only quoted. So is a claim that follows a footer there,
  if its number isn't the next.
- **A reference to parents** that the page isn't sure of is flagged with "Check its parents".
- **A paste is refused** if a claim gives as its parent its own number, or that of a claim that's
  later, canceled or missing. The message names both. A range such as "claims 1 to 4" just skips
  those.
- **A claim is cut into features** at each colon and semicolon, before "wherein", and at its first
  "comprising". But it isn't cut at a colon that follows the word "NO" or "NOs", in any capitals and
  with or without a full stop, nor at one between two numbers, as in "3 : 1" or "30% : 70%". The
  number before the colon has to be in digits, with no letters, and what follows has only to start
  with a number. So "R1: 2" is cut, and "step 1: 3D printing" isn't.
- **"Further comprising"** after a reference is dropped, with any comma or "and" before it.
- **A lead-in** is a piece that begins with "the" or "said" and ends in a form of "comprise" or
  "include", such as "the operations further comprise:". It stays, whole, at the front of the next
  feature, and the short name skips it.
- **An opening** such as "The pot of claim 1" is dropped if it only repeats words from the name or
  the first feature of the independent claim above. But if that feature says "X or Y", and the
  opening has one of those two words without the other, the opening is a feature of its own, even if
  its parent has it already. X and Y are the single words on either side of "or", not counting "a",
  "an", "the" or "said".

### How an amendment is taken in

"Paste amended claims…" takes the whole new listing, and reads and refuses it as it would a new
application. Accepting it is one step for Undo.

- **Proved:** An amendment leaves just the claims that were read from the listing, with their
  parents, and with their words unless "Keep my features" is ticked. It keeps the title, the
  documents and the main one. Apart from the limit of 2,100 rows, any claims that were read can be
  taken in, if each has its own number and comes after its parents.
- **A claim's closest claim** is the old one that has the most of its own features, in the same
  words. A feature that the pasted claim repeats counts each time. If several tie, or none has any,
  it's the one among them with its number, or else there's none. If their first features have the
  same words, it keeps that claim's short name.
- **A feature's source** is the old feature whose wires and passages it takes. With no source it has
  no wires. The same words are looked for in these places, up to the first that has any:
  1. The closest claim. Repeated words pair off in order, and a surplus takes the last.
  2. The old claims that depended on that one, directly or not.
  3. All the old claims.

  If 2 or 3 has several matches that are wired to the same documents, whatever their passages, the
  lowest numbered is taken. If they differ there's no source, and the preview says "Choose a
  source". You may accept without choosing. Features that share a source are wired separately.
- **Proved:** Each feature has exactly the wires and passages of one old feature, or none. That
  feature had the same words, unless you chose it.
- **Proved:** A claim with the same number, and the same features in the same order, keeps each
  one's wires and passages, unless you chose another source for it. That a changed or renumbered
  claim keeps any wires is only tested, and so is that a feature gets the source that you chose.
- **The preview** has each claim's closest claim, that one's heading in the overview, and its own
  once accepted. You can change any feature's source to any old feature, or to none. The list shows
  a hundred at a time, and typing a number or some words finds the rest. Below the claims are the
  wired old features that nothing takes from. **Proved:** Each wired old feature is in that list, or
  else some feature has its wires.
- **"Keep my features"** gives a claim its closest claim's features, wires, passages and short name,
  in place of what was pasted. Its number and parents come from the listing. Sources that you chose
  for the pasted features are set aside until you clear the tick.
- **Your choices are cleared** when you edit the text, or when another tab changes the claims or
  their wires.
- **Proved:** A feature is marked "New" just when no old feature had its words, even if you gave it
  a source.
- **The "New" mark** shows in the diagram, the claim's panel, the feature chart and the report, and
  changes no verdict. It's saved with its feature, and lasts until the next amendment.

## Known limits

- The charts' search misses verdicts, feature numbers and passages.
- A number that's typed in "Depends on" also matches short names, so check which claim you picked.
- "5 mW" and "5 MW" are the same words, so a feature keeps its wires through that change.
- "Keep my features" drops whatever the amendment added to that claim, with no "New" mark.

Pasted text can be misread in these ways with no warning, so look for them in the preview.

- Struck-out words must be removed by hand, since pasting loses the line through them.
- A wrapped line such as "14) that fold" is taken for a claim if it happens to have the next number,
  or to follow a "." or a ")". One such as "3 and 4 deleted." is taken for a cancellation.
- A footer that follows a claim which isn't canceled is read as part of that claim. It's flagged
  only if it starts with a number.
- "(Not entered)", "[Canceled]" and "(Canceled without prejudice)" become claims.
- Double brackets in chemical names can delete whole claims.
- "Claims 2 & 3", "claims 1 thru 3" and a hyphenated "cla-im 2" lose parents. "The preceding claim"
  skips a canceled one, and "claim" in its everyday sense can be read as a reference.
- Words that only introduce a feature can become one, such as "the base has:", "each leg includes:"
  or the word before the verb in "additionally comprising" and "not comprising".
- A real feature can be taken for a lead-in, such as "the lid is included;" or "The red pot of claim
  1, further comprising". It's then joined to the next, with all its words.
- "The metal pot of claim 1" loses "metal" after "A metal, glass or plastic pot", "A metal and/or
  plastic pot" or "A plastic or cast metal pot". Likewise "A pot having a foot according to claim 1"
  loses its foot if claim 1's first feature says "optionally a foot". Add such a feature by hand.

## The code

    stet test       # needs Chromium too
    stet prove
    stet release    # writes the site to site/dist

It's all in site/src. The state is in workspace, selection, editing, wiring and viewport, and the
views start from app.stet. The rules are in these files, which have no vars or views, and their
longer lemmas are in site/src/proofs.

| For | See |
|-|-|
| Claims and verdicts | patent, expansion, verdict and combination |
| Alternatives | outcome, survey and standing |
| Lists and charts | chart_rows and reach |
| Edits | changes, change_rules, change_harms, claim_draft and same_words |
| Pasted text | listing, claim_text, references, clauses, connectives and paste_preview |
| Amendments | amendment, amendment_rules and matching |

The tests of x.stet are in x.tests. Those that span several files are in charts.tests,
main_document.tests, worked_example.tests and page_model.tests, which has the slow model of the
whole page. The tests share their applications in helpers.tests, and their steps on the page in
page_helpers.tests.

It uses Stet's look, data_table, sortable, panes, gestures, undo, uploads, icons, dialog, toasts,
tabs, menus, tooltips, shortcuts and combobox. Two parts that might have fitted were left:

- tree_view gives each item one parent, and a claim can have several.
- zoomable's frame is for a picture that every drag moves, and here some drags draw wires. So the
  canvas uses extra/gestures, with zoomable's buttons.
