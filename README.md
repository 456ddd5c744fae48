# One Animal or Several

A crate of *Allosaurus* bones arrives. Can the museum catalog it as one animal? This page interviews
the preparator, and reports how many animals there must be at least, which bones prove it, and how
the pieces might be shared among skeletons. It's written in Stet, whose pages are experimental.

    stet run --watch    # serves it at http://127.0.0.1:8080
    stet test           # runs the tests, some of them in Chromium
    stet prove          # proves the claims
    stet release        # writes the site to site/dist

## Using it

The first visit opens on a practice crate, whose "Read the calipers" button supplies measurements.
Choose **New crate** for your own.

1. **Describe bones.** Say what each is, its side, the portion that survives and its maturity.
2. **Measure pairs.** The page asks about the pairs that nothing yet keeps apart.
3. Read the verdict. **Skeletons** draws possible groupings, **Evidence** explains each pair behind
   the minimum, **Sizes** shows the ranges and the table of proportions, and **Inventory** lists it all.

Click any piece to see what it clashes with, or to link, glue, correct or remove it. The browser keeps
one crate, of up to 200 pieces, and the last 100 changes can be undone until the page is reloaded.
**Download** gives a written report, or a file to open later. The page asks before it replaces a crate
that has your own work, which includes a description, measurement, note or link on a practice bone.

A pair's readings are saved by **Compare**, and wait in their fields until then, or until the page is
reloaded. A typed reading shows only for the piece that it was typed for, in its own crate. It may be
dropped, without asking, when that piece is removed or the crate is replaced, even by Undo, Redo or another
tab. A half-made correction may be dropped too: Escape, a click outside its sheet, or another tab's change
to that piece or its opening of another crate does so without asking.

In a text field, Ctrl+Z and Ctrl+Shift+Z undo and redo only what was typed there, and then do nothing. A
field forgets those steps when its form goes away, or when something else changes its text. Outside the
fields, the same keys undo and redo changes to the crate, unless a sheet is open.

## When two pieces clash

- **Duplicate.** They have the same third of the same bone, from the same side. A third counts only
  if more than half of it survives. A piece of unknown side duplicates nothing, unless a fit gives it one.
- **Maturity.** They're two or more stages apart, out of juvenile, subadult, adult and old adult.
- **Size.** The body lengths that their measurements suit don't meet. The table's figures are
  illustrative, and it scales every bone alike, though real animals change shape as they grow. A
  whole bone with a broken tip goes unmeasured.

Being two ends is never evidence in itself, but unlinked ends may clash by size or maturity. The minimum
counts only clashes in pairs, so ten whole femurs of unknown side give a minimum of 1. The page then says
that they take five skeletons, and doesn't advise cataloging the crate as one.

## Links

A piece's sheet can link it to another, as **Fits at the break** (one bone) or **Lay articulated** (one
animal). A pair has one link at most, which either sheet can remove. Pieces that links connect, directly
or through others, are a *set*, and an unlinked piece is a set of one.

- **Finding the other piece.** Type its number, or words that are all in its description or note. A number
  by itself means only the piece with that number, if the crate has one, and otherwise it's looked for in
  the notes. After "No." it always means the piece's number. A number never matches part of a longer one,
  so "HC-1" doesn't find "HC-17", and "007" isn't No. 7. Pieces whose note is just what's typed come first,
  whatever its capitals, and Enter links the first. With nothing typed, or only "No.", Enter links nothing
  until an arrow key has chosen a piece.
- **Sides.** Pieces connected by fits share a side. If one's is known, the others count as that side,
  also for duplicates, though they're still described as entered. Articulation says nothing about sides.
- **Refusals.** Fits connect only pieces of the same bone, with no third in common, and never a left to
  a right. A set must go on one skeleton without repeating a third, for some choice of its unknown sides.
  A link or a correction that would break either rule changes nothing, and the page names the pieces in
  the way.
- **A link outranks the table.** Size and maturity never cause a refusal. While two pieces of a set
  disagree in size, all its sizes are left out of every comparison, and of its animal's description. So,
  separately, are its maturities. The verdict and the report then name a pair to check again.
- **The count.** Pieces of one set never clash. Pieces of different sets clash if any piece of one clashes
  with any of the other. The explanation then names the two that really clash, and the links to them.
- **Groupings** keep each set in one animal, and pieces that fit on one side. An animal has room for a
  piece only if it has room for the whole set, without moving any piece that's already drawn in it.
- **The interview** skips pairs within a set, pairs whose sets clash, and sets whose sizes are left out.
- **Showing them.** Skeletons shows which pieces form each set. The Inventory, its CSV and the report give
  each piece's links, and the Inventory shows them in full at any width. The report says which other
  animals have room for a piece, and nothing about room if none has.
- **Keeping them.** Links are saved with the crate and in its file. Making or removing one is a step to
  undo, and removing a piece removes its links. An older crate opens with none. A file is refused if its
  links break these rules or name a missing piece.

## Gluing

**Glue into one,** beside each fit on a piece's sheet, makes one piece of the two and shows its sheet.
That's one step to undo, and one's own work on a practice crate. No other piece's number or description
changes, and pieces that were in one set stay in one.

- **Number and portion.** It has the lower number, and the thirds of both. Two ends with no middle third
  are refused, and nothing changes. Where they really do meet, correct one to include the middle first.
- **Side and maturity.** It has the one that either was described with, or else unknown. Two different
  stages give unknown, even neighboring ones.
- **Measurement.** If it's measured in the same place as one of the fragments, it keeps that one's
  measurement, or its "can't be measured". Otherwise, as with any bone that's whole again, it's not
  measured yet. A reading that's typed but not yet compared may be dropped, and a practice crate's
  calipers have none for a glued piece.
- **Note.** It has both notes in full, the lower number's first, with "; " between them. That may pass the
  120 characters that can be typed. Such a note can still be corrected, but not made longer.
- **Links.** It takes over both fragments' links to other pieces. If both had one to the same piece, they
  become one link, which is a fit if either was.

## What's proved

These hold for every crate, whenever the code returns an answer. They're about the rules, in
site/src/rules and lookup.stet, and the page that shows the answers is only tested. meaning.stet and
truth.stet define the words that the claims use.

Some hold only for a *truthful* crate. Its descriptions and links are all true, each real animal is within
the chosen allowance of the table, and an animal's bones are at two neighboring stages at most.

- **No proposed animal has the same portion of the same bone twice,** or two pieces that clash. That
  includes pieces of unknown side, which are each given one. An animal's length suits all its pieces,
  except those whose sizes are left out (animal.stet).
- **Every grouping holds each piece exactly once, with linked pieces in one animal, and pieces that fit on
  one side** (findings.stet).
- **No grouping has two animals whose pieces could all go on one skeleton,** for any choice of the unknown
  sides (findings.stet). It may still use more skeletons than it has to.
- **Fragments that could be two ends of one bone never prove a second animal** just by being two pieces.
  Unless they're linked, they can still clash by size or maturity, or through their sets. A crate of just
  those two is advised as one animal if they don't clash (truth.stet).
- **The minimum comes with that many bones, all mutually incompatible,** by themselves or through their
  sets. They're different pieces from the crate, and there's at least one unless it's empty
  (witnesses.stet). Every clash has an explanation, which rests on two pieces that really clash
  (explanation.stet, sets.stet). Its words, and the links that it cites, are only tested.
- **A truthful crate's minimum is never above the number of animals that really went into it.** Two
  pieces of one animal never clash there, and if it holds just one animal, that's the advice (truth.stet).
- One animal is advised just when the crate has pieces, and all of them go on one skeleton without a clash,
  for some choice of the unknown sides (findings.stet). An animal has room for a set just when all of it
  can go in, for some choice of the set's unknown sides (animal.stet).
- Every crate's links keep the rules under Refusals, name its own pieces, and are one to a pair, even if
  it's read from a file. A link or a correction is refused just when it would break one of those, and then
  changes nothing (crate.stet, obstacle.stet). So size and maturity never cause a refusal (allowed.stet).
  In a truthful crate, a true link is refused only if its pair already has one (truth.stet).
- **Typing just a piece's number never offers another piece to link.** It offers that one, unless it's the
  sheet's own piece or is already linked to it (lookup.stet).
- Two pieces are in one set just when links connect them, and two sets clash just when some of their
  pieces do. A piece of unknown side takes the side of any that fits connect it to. A set's sizes, or its
  maturities, are left out just when two of them disagree, and there's then such a pair to warn of
  (sets.stet).
- Duplicates and maturities clash exactly as described above. Only measured pieces clash in size, and two
  always clash if the body lengths that they suit are 0.25 m or more apart (piece.stet, truth.stet).
- Two pieces "could be one bone" only if they're the same bone with no third in common, could be from the
  same side, and don't clash by themselves. In a crate without links, every such pair is called so
  (piece.stet, sets.stet).
- The interview asks only about doubtful pairs, and ends only when there are none. A pair is doubtful if
  its pieces are in different sets that don't clash yet, and a reading that's still to be taken could make
  the two clash. Sets whose sizes are left out are skipped. The count of pieces to measure is zero just
  when the interview has ended (doubts.stet).
- The interview never asks for the measurement of a missing third (piece.stet). A third that survives may
  still have lost a tip or an edge, which the page only warns about.
- The crate takes a piece unless it's full, or was edited by hand until it ran out of numbers. Adding,
  correcting, measuring or removing a piece changes no other, and no link, except that a removed piece's
  own links go with it (crate.stet).
- **Gluing changes no other piece's number or description, and pieces that were in one set stay in one.**
  No two sets are joined either. The glued piece gets the number, portion, side, maturity, measurement,
  note and links that are given under Gluing. It's refused just when the two aren't linked as a fit, or
  are two ends with no middle third, and then nothing changes (crate.stet, glue.stet).
- Gluing keeps a truthful crate truthful, so it can't raise the minimum above the real number of animals
  (truth.stet). It can lower the minimum, since it may drop a measurement or a maturity.

## What's only tested

- That the minimum is as high as it can be, and that groupings of several animals are as small. Those
  searches aren't proved: they propose, and proved code accepts or refuses each piece. They match a
  brute-force search on random crates of up to 24 pieces for the minimum, and 10 for the groupings,
  and get the best answer on a few hard crates of 50 to 200. Random crates of 100 to 200 pieces from
  two to seven real animals are drawn as no more than that many. With links, both searches match a slow
  model of the rules (model.tests) on crates of up to 8 pieces, and truly linked crates of up to 200 from
  one to five animals are drawn as no more than that many.
- That a crate without links gets the witnesses, groupings and next question that it got before there
  were links, on 120 random crates, and that an older crate opens.
- Which pieces a refusal names, which piece stands for its set in the evidence, which pieces "could be
  one bone" once there are links, and that the page asks about room for the right set.
- The other ways to find a piece to link, including by "No." and its number, and what Enter then links.
- That "no two pieces clash" is true whenever the page says so, which it does for a minimum of 1. That
  rests on the same search. If it missed a clash, one animal still wouldn't be advised.
- That the right figure is looked up in the table, and the figures and percentages themselves. The
  proofs about size use the same lookup as the code.
- Which doubtful pair comes first, its heading, and how many pieces are said to need measuring.
- That a fragment is drawn with a bone that it could complete. With several animals that's only a
  preference: about one simulated crate of 30 pieces in five has a fragment drawn alone, though another
  animal has room for it and a piece that it could join.
- All that the page shows and saves: its words, drawings, forms, files, undo and two tabs at once. That
  includes passing the chosen preservation to the rules, and drawing each bone on its own side. It also
  includes that one undo brings back two glued fragments exactly, with their links, that gluing is one's
  own work on a practice crate, and that the Inventory fits windows from 320 to 1920 px wide.
- That typing, undo and redo in one field change no other field, and nothing else in the crate.
- That a typed reading shows only for its own piece and crate, with two tabs at work too.
- That the interview's tabs and controls are whole and in a mouse's reach, by scrolling if need be, in
  windows from 320 px wide and 500 px high.

Each search has a limit on its steps, so a hard crate may get a lower minimum or extra skeletons,
but never breaks a rule above. On simulated crates a lower minimum was very rare, at one in 20,000
full ones from 40 animals. An extra skeleton was drawn for 2 of 14,000 crates of two to seven animals,
most of them nearly complete. The worst of those is five animals in 200 pieces, at 6 in 6,000. With
true links, none of 6,300 such crates had one, and 1 of 600 did that had no sizes or maturities.

**A grouping needn't be the smallest possible.** No two of its animals could be one, but sharing one
animal's pieces among several others might still save a skeleton. That's likeliest in a large linked crate
from a dozen animals or more, with most sides unknown. One crate of 36 such legs is drawn as 16 skeletons,
and with two legs more, as 19.

## What's checked as it runs

A saved or opened crate is refused if it has over 200 pieces, a number twice, a side that its bone
can't have, a measurement outside 1 to 3000 mm, or links that break the rules. The page isn't proved
never to panic: an index or a sum that the compiler couldn't prove safe is checked when it's reached.

## The code

site/src/rules has no page in it, site/src/art has the outlines, and site/src/views draws them.
bench.stet holds the crate, and words.stet, advice.stet, explanation.stet, catalog.stet and report.stet
spell it out. The rules work on a `Member`, which has a piece as it was entered, for naming it, and as it
counts, for comparing it. Reading a saved crate runs obstacle.stet, so saved/ has a copy of that code, and
changing it needs `stet accept`.

The page uses Stet's look, data tables, zoomable, undo, uploads, icons, tabs, menus, dialogs, toasts,
tooltips and shortcuts, and the combobox's `choices` to pick a piece to link. It draws that field and list
itself, since the combobox's own list only stays open under its field with a piece already chosen. Every
text field is a `Field` (views/field.stet), for its own undo, so the data table's search box isn't used. The
page leaves out sortable, since the rules place the pieces and their order means nothing, and panes, since
the interview needs only one width.
