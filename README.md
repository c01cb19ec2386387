# Patent Claim Tree

A page for examining patent claims. It draws the claims as boxes of features, spells out what each
one inherits, and shows which are covered by one earlier document, which only by a combination, and
which features are still unfound. It has no server, and your work stays in your browser.

It's written in Stet, whose pages are experimental. It has been tried only in Chromium.

    stet run        # serves it at http://127.0.0.1:8080
    stet test       # needs Node 22.15 or later, and Chromium
    stet prove
    stet release    # writes the site to site/dist

## Using it

It opens on a made-up example.

- **Enter claims** with Add claim (C), or paste their numbered text from the File menu.
- **Link claims** by dragging a claim's ⊕ to a later claim. Several parents are alternatives. To cut
  a link, select the dependent claim and click the scissors.
- **Wire a document** (D adds one) by clicking its socket beside a feature, or by dragging its card
  there. Select the card to tick off features as you read, and to note the passages.
- **Select a claim** to see it expanded, and to switch between its alternatives.
- **The two charts** set each alternative, and each feature, against each document.
- Drag the paper to pan, and pinch or Ctrl+scroll to zoom. Ctrl+Z undoes a change. The File menu
  saves and opens applications, and downloads a report.

## Its rules

These are proved, for every set of claims, documents and wires.

- A claim depends only on earlier claims that exist, and a wire runs only from a document that
  exists (patent.stet).
- An expanded claim has exactly its own features and those along one chain of parents, up to an
  independent claim (expansion.stet).
- An expanded claim is covered by one document just when it has features and some document is wired
  to all of them, and exactly those documents are named. It's covered by a combination just when
  every feature has a wire but no document has them all, and the combination that's named leaves no
  feature out. Otherwise the features that have no wire are named (verdict.stet).
- Alternatives are judged separately. Each that's listed is a real chain, with the coverage of that
  chain alone, and every chain's outcome is among those listed. A claim as a whole is marked covered
  by one document only if each of its chains is (survey.stet). This holds whenever the survey gives
  an answer. That it gives one, short of the limit below, is only tested.

These are only tested.

- What the page draws and says from those answers: the boxes, lines, panels, charts and report.
- The counts of alternatives, and that up to twelve are each listed. Both are compared with a slow
  model that lists every chain.
- That a combination has the fewest documents, when four or fewer will do.
- That each edit does what was asked, along with Undo, saving, files and two tabs at once.
- Reading pasted claims. That's a guess from English wording, so check its preview.

## Where the brief was silent

- Claims keep their numbers, so deleting one leaves a gap. Its dependent claims then depend on its
  parents, if it had any.
- Nothing covers a claim that has no features at all.
- A claim counts as covered by one document even if that's a different one for each alternative. If
  its alternatives get different kinds of verdict, the overview says "Alternatives differ".
- A feature belongs to one claim, so the same words in two claims are wired separately. Rewording a
  feature keeps its wires.
- "Combination" means only that the documents have every feature between them. Whether combining
  them was obvious, and whether they are really earlier, is for the examiner.
- "Any preceding claim" doubles the chains with each claim. Past twelve, those with the same kind of
  verdict and the same covering documents share a row, which shows one of them. Any chain can still
  be expanded, by picking a parent at each fork. Counts stop at a trillion.
- A change or a file that would give one claim over 2,100 such rows is refused, so that the page
  can't hang on it. That takes at least twelve documents that each lack no feature of some
  independent claim. Any twelve will do if an independent claim has no features.
- The browser keeps one application. A reload, or a change in another tab, clears Undo.

## The code

It's all in site/src. The rules have no vars or views: they are the four files named above, with
outcome, combination and changes. The state is in workspace, selection, editing, wiring and
viewport, and the views start from app.stet.

It uses Stet's look, data_table, sortable, panes, gestures, undo, uploads, icons, dialog, toasts,
tabs, menus, tooltips, shortcuts and combobox. Two parts that might have fitted were left:

- tree_view gives each item one parent, and a claim can have several.
- zoomable's frame is for a picture that every drag moves, and here some drags draw wires. So the
  canvas uses extra/gestures, with zoomable's buttons.
