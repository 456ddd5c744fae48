# One Animal or Several

A crate of *Allosaurus* bones arrives. Can the museum catalog it as one animal? This page interviews
the preparator, and reports how many animals there must be at least, which bones prove it, and how
the pieces might be shared among skeletons. It's written in Stet, whose pages are experimental.

    stet run --watch    # serves it at http://127.0.0.1:8080
    stet test           # runs the tests, some of them in Chromium
    stet prove          # proves the claims
    stet release        # writes the site to site/dist

## Using it

The first visit opens on a practice crate, whose "Read the calipers" button supplies measurements.
Choose **New crate** for your own.

1. **Describe bones.** Say what each is, its side, the portion that survives and its maturity.
2. **Measure pairs.** The page asks about the pairs that nothing yet keeps apart.
3. Read the verdict. **Skeletons** draws possible groupings, **Evidence** explains each pair behind
   the minimum, **Sizes** shows the ranges and the table of proportions, and **Inventory** lists it all.

Click any piece to see what it clashes with, or to correct or remove it. The browser keeps one crate,
of up to 200 pieces, and changes can be undone until the page is reloaded. **Download** gives a
written report, or a file to open later.

## When two pieces clash

- **Duplicate.** They have the same third of the same bone, from the same side. A third counts only
  if more than half of it survives. A piece of unknown side duplicates nothing.
- **Maturity.** They're two or more stages apart, out of juvenile, subadult, adult and old adult.
- **Size.** The body lengths that their measurements suit don't meet. The table's figures are
  illustrative, and it scales every bone alike, though real animals change shape as they grow.

The brief left two things open.

- Two ends whose sizes or maturities clash *couldn't* be one bone, so they do count as two animals.
  Being two ends is never evidence in itself.
- The minimum counts only bones that clash in every pair, so a grouping may need more animals than
  that. Three shins of unknown side are an example. The page then gives both numbers, and doesn't
  advise cataloging the crate as one.

## What's proved

The rules are in site/src/rules. These hold for every crate, whenever the code returns an answer.

- **No proposed animal has the same portion of the same bone twice,** or two pieces that clash. That
  includes pieces of unknown side, which are each given one (animal.stet). Every grouping holds each
  of the crate's pieces exactly once (findings.stet).
- **Fragments that could be two ends of one bone never prove a second animal.** Truthfully described
  pieces of one animal never clash, and the minimum is never more than the number of animals that
  really went into the crate (truth.stet). That takes a real animal to be within the chosen allowance
  of the table, with its bones at two neighboring stages at most.
- **The minimum comes with that many bones, all mutually incompatible.** They're different pieces from
  the crate, and there's at least one unless it's empty (witnesses.stet).
- Duplicates always clash. One animal is advised only if one skeleton holds every piece.
- The interview asks only about doubtful pairs, doesn't stop while there's one left, and never asks
  for the measurement of a missing part.

## What's only tested

- That the minimum is as high, and the groupings as small, as they can be. The searches aren't proved:
  they propose, and proved code accepts or refuses each piece. They match a brute-force search on
  random crates of up to 24 pieces for the minimum, and 10 for the groupings. Each has a limit on its
  steps, so a hard crate may get a lower minimum or an extra skeleton, but never breaks a rule above.
- That a real mismatch in size or maturity is noticed, and that the right figure is looked up in the
  table. The proofs use the same lookup as the code.
- All that the page shows and saves: its words, drawings, forms, files, undo and two tabs at once.

## The code

site/src/rules has no page in it, site/src/art has the outlines, and site/src/views draws them.
bench.stet holds the crate, and words.stet, advice.stet, catalog.stet and report.stet spell it out.

The page uses Stet's look, data tables, zoomable, undo, uploads, icons, tabs, menus, dialogs, toasts,
tooltips and shortcuts. It leaves out the combobox, since twelve bones are quicker to pick by their
pictures, sortable, since the rules place the pieces and their order means nothing, and panes, since
the interview needs only one width.
