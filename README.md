# One Animal or Several

A crate of *Allosaurus* bones arrives, and the museum must decide whether to catalog it as one animal.
This page interviews the preparator about each piece. It reports how many animals there must be at
least, which bones prove that, and how the pieces might be shared among skeletons. It's written in Stet,
and runs in the browser with no server.

    stet run --watch    # serves the page at http://127.0.0.1:8080
    stet test           # runs the tests, some of them in Chromium
    stet prove          # proves the claims
    stet release        # writes the site to site/dist

## A first crate

The first visit opens on a practice crate, whose **Read the calipers** button supplies measurements.
To enter a crate of your own, follow these steps.

1. Choose **New crate**, and name it `Quarry 7`.
2. Describe the first piece by choosing **Femur**, **Left**, **Hip end** and **Adult**. It becomes No. 1.
3. For No. 2, choose **Femur**, **Left**, **Shaft and knee end** and **Can't tell**.
4. For No. 3, choose **Tibia**, **Left**, **Whole** and **Adult**. The verdict is "It could be one animal".
5. Say that the femur's pieces fit together. Click **1 left femur, hip end** under the skeleton to open
   its *sheet*. Choose **Fits at the break…**, type `2`, press Enter, and close the sheet.
6. Choose **2. Measure pairs**. Type `200` for No. 1 and `540` for No. 3, and press **Compare**. The
   tibia is too short for that femur, so the verdict is now "At least 2 animals".
7. Choose **Download**, and then **The report, as text**. The file, Quarry 7.txt, reads:

```text
Quarry 7

At least 2 animals. Don't catalog this crate as one animal.

The minimum of 2 rests on:
  No. 1, left femur, hip end
  No. 3, left tibia
  No. 1 and No. 3: No. 1 suits an animal of 7.3–9.7 m, and No. 3 one of 5.8–6.9 m.

Animal A, in one possible grouping: adult, 7.3–9.7 m long
  No. 1, left femur, hip end. Fits No. 2.
  No. 2, left femur, shaft and knee end. Fits No. 1.

Animal B, in one possible grouping: adult, 5.8–6.9 m long
  No. 3, left tibia

Sizes come from a sample table of proportions. Allows ±8% from a length, and ±14% from a width. Doubtful pieces still to measure: 0.
```

Under the verdict, **Skeletons** draws the possible groupings, and **Evidence** explains each pair behind
the minimum. **Sizes** shows the table of proportions, and sets the preservation, which is how far a bone
may differ from it. **Inventory** lists every piece. A sheet shows what its piece clashes with, and lets
you link, glue, correct or remove it.

## The rules

### Counting animals

Two pieces *clash*, and so can't be from one animal, for any of three reasons.

- **Duplicate.** They have the same third of the same bone, from the same known side. A third counts only
  if more than half of it survives.
- **Maturity.** They're two or more stages apart, out of juvenile, subadult, adult and old adult.
- **Size.** The body lengths that their measurements suit don't meet. The table is illustrative, and
  scales every bone alike, though real animals change shape as they grow. A piece goes unmeasured if a tip
  or an edge that's needed is missing, which the page warns about but can't check.

The minimum counts only clashes in pairs. So ten whole femurs of unknown side give a minimum of 1, though
the page says that they take five skeletons. It advises one animal just when the crate has pieces, and
all of them go on one skeleton without a clash.

The interview asks about each *doubtful* pair, which doesn't clash yet, but could once a missing reading
is taken. It skips pairs within a set, and sets whose sizes are left out.

### Links

**Fits at the break** makes two pieces one bone, and **Lay articulated** puts them in one animal. Pieces
that links connect, directly or through others, are a *set*, and an unlinked piece is a set of one.

- A pair has one link at most, which either sheet can remove. Removing a piece removes its links.
- Pieces that fits connect share a side. If one's is known, the others count as that side, though they're
  still described as entered. Articulation says nothing about sides.
- Fits connect only pieces of the same bone, with no third in common, and never a left to a right. A set
  must go on one skeleton without repeating a third, for some choice of its unknown sides. A link or a
  correction that would break these rules changes nothing, and the page names the pieces in the way.
- Size and maturity never cause a refusal. While two pieces of a set disagree in size, all its sizes are
  left out of every comparison, and of its animal's description. So, separately, are its maturities. The
  verdict and the report then name a pair to check again.
- Pieces of one set never clash. Two sets clash if any of their pieces do, and the explanation names those
  two and the links to them.
- A grouping keeps each set in one animal. Another animal has room for a piece only if it can take the
  whole set without moving any piece of its own. The report names such animals, if there are any.
- Skeletons shows each set. The Inventory, its CSV and the report give each piece's links in full.

To find the other piece, type its number, or words that are all in its description or note. A number
alone means the piece that has it, and is looked for in the notes only if no piece does. After "No." it
always means a piece. Numbers match whole, so "HC-1" doesn't find "HC-17", and "007" isn't No. 7. Pieces
whose note is just what's typed come first, whatever its capitals, and Enter links the first. With
nothing typed, or only "No.", Enter links nothing until an arrow key has chosen a piece.

### Gluing

**Glue into one,** beside a fit, makes one piece of the two and shows its sheet. Two ends with no middle
third are refused. If they really do meet, correct one to include the middle first.

- The glued piece has the lower number, and the thirds of both.
- It has the side and the maturity that either was described with. Two different stages give unknown.
- If it's measured in the same place as a fragment, it keeps that one's measurement, or its "can't be
  measured". Otherwise it's not measured yet, and a practice crate's calipers have no reading for it.
- It has both notes in full, the lower number's first, with "; " between them. If that passes the 120
  characters that can be typed, the note can be corrected but not made longer.
- It takes over both fragments' links. Two links to one piece become one, which is a fit if either was.

### Saving and undoing

- The browser keeps one crate, of up to 200 pieces, with its links. **Download** also gives it as a file
  to **Open** later. A crate from before there were links opens with none.
- A saved crate is refused if it has too many pieces, a number twice, a side that its bone can't have, a
  measurement outside 1 to 3000 mm, or a link that breaks a rule or names a missing piece.
- The page asks before it replaces your own work. That includes describing, measuring, noting, linking or
  gluing a practice bone.
- Each change is one step, and the last 100 can be undone until the page is reloaded. Ctrl+Z and
  Ctrl+Shift+Z undo and redo them, unless a sheet is open. In a text field, those keys undo and redo only
  what was typed there, which the field forgets when its form goes or something else changes its text.
- A typed reading waits in its field until **Compare** or a reload, and shows only for its own piece in its
  own crate. It may be dropped without asking if that piece is removed or glued, or the crate is replaced,
  even by Undo, Redo or another tab.
- A half-made correction is dropped without asking by Escape, by a click outside its sheet, or when another
  tab changes that piece or opens another crate.

## What's proved

These hold for every crate, whenever the code returns an answer. It isn't proved never to panic, so some
indexes and sums are checked as it runs. The brief's three rules come first.

1. **No proposed animal has the same portion of the same bone twice,** even among pieces of unknown side,
   which are each given one (animal.stet).
2. **Fragments that could be two ends of one bone never prove a second animal** just by being two pieces.
   Unless they're linked, they can still clash by size or maturity, or through their sets. If they don't,
   a crate of just those two is advised as one animal (truth.stet).
3. **The minimum comes with that many bones that are all mutually incompatible,** by themselves or through
   their sets. They're different pieces from the crate, and there's at least one unless it's empty
   (witnesses.stet).

These are proved too.

- **Clashes.** Duplicates and maturities clash exactly as described. Only measured pieces clash in size,
  and they always do if the lengths that they suit are 0.25 m or more apart. Every clash has an
  explanation, which rests on two pieces that really clash.
- **Groupings.** Each holds every piece exactly once, with linked pieces in one animal and pieces that fit
  on one side. No animal has two pieces that clash, its length suits all the sizes that count, and no two
  animals could be one. No choice of the unknown sides is missed there, or in advising one animal, or in
  finding room for a set.
- **Links.** The rules for sets, shared sides, refusals, what's left out and which sets clash all hold, even
  in a crate from a file. Whatever is left out has a pair to warn of, and nothing but those rules refuses a
  link or a correction. Typing just a piece's number offers that piece alone, or nothing if it's the
  sheet's own or already linked to it.
- **One bone.** Two pieces "could be one bone" only if they're the same bone with no third in common, could
  be from one side, and don't clash by themselves. Without links, every such pair is called so.
- **The interview.** It asks only about doubtful pairs, and never about a missing third. It ends, and
  counts no pieces to measure, just when no pair is doubtful.
- **Changes.** The crate takes a piece unless it's full, or was edited by hand until it ran out of numbers.
  Adding, correcting, measuring, removing or gluing changes no other piece, and no link except as the rules
  say. A glued piece gets the description and links that are given above, and no set is parted or joined.
  Gluing is refused, and changes nothing, just when the two have no fit, or are ends with no middle third.
- **The real animals.** Call a crate *truthful* if its descriptions and links are true, and each real animal
  is within the preservation's allowance and spans two neighboring stages at most. Then pieces of one
  animal never clash, the minimum is never above the real number, and a single animal is advised as one. A
  true link is refused only if its pair has one already, and gluing keeps the crate truthful.

## What's only tested

- **That the minimum is as high as it can be, and the groupings as small.** Those searches only propose,
  and proved code checks each piece. They're tested against brute force on small crates, and against the
  real number of animals on crates of up to 200 pieces. Each has a limit on its steps, so a hard crate may
  get a lower minimum, even "no two pieces clash", or extra skeletons. Those are likeliest in a large linked
  crate with most sides unknown.
- **The table.** The proofs about size trust its figures, its percentages and the lookup in it.
- **Choices among right answers.** These are the pieces and links that a refusal or an explanation names,
  which pair is asked about first and under what heading, and drawing a fragment with a bone that it could
  complete, which is only a preference.
- **A few other answers.** These are how many pieces need measuring, which "could be one bone" once there
  are links, the other ways to find a piece to link, and what Enter then links. So is that older crates
  open, and that a crate without links gets the answers that it got before there were any.
- **All that the page shows and saves.** That covers its words, drawings, forms, files, undo and two tabs
  at once, and passing the right preservation and set to the rules. The Inventory is tested to fit windows
  from 320 to 1920 px wide, and the interview to stay in a mouse's reach from 320 px wide and 500 px high.

## Known limits

- The Inventory's search misses "No. 10" and "860 mm". The finder of pieces to link doesn't search
  maturities, and takes "No 3", without its dot, as two words, which can offer another piece.
- "The count could rise" shows while any pair is doubtful, even if no reading would raise it. "A left and a
  right?" can head two pieces of one side that links keep from being one bone.
- Readings are whole millimeters, and one typed in centimeters isn't always questioned. Correcting a
  fragment's bone keeps its near or far end, so a femur's knee end becomes a tibia's ankle end.
- The highest number is given out again once its piece is removed or glued away.
- Gluing can lower the verdict with no warning, since it may drop a measurement or a maturity.
- The chart's bars are lost in high contrast, or in printing without backgrounds. A printed page doesn't
  name its crate, and a practice crate's report doesn't say that it's made up.
- A browser that's killed may lose its latest changes. In a field, the browser menu's Redo doesn't work,
  and its Undo works only in the field last typed in.

## The code

| In site/src | What's there |
|-|-|
| rules/ | The rules and their claims, whose words meaning.stet and truth.stet define. The unproved searches are seating.stet and witness_search.stet, which assembly.stet and witnesses.stet check. |
| bench.stet | The crate and its findings. changes.stet changes it, saving.stet stores it, history.stet has the steps to undo, and chosen.stet has the grouping that's drawn. |
| lookup.stet | The search for a piece to link, with its claim. |
| wording/ | The names, sentences, report and CSV. |
| views/, art/ | The page, and the outlines that it draws. |

Tests sit beside what they check. They share helpers.tests, the crates of rules/quarry.tests and the slow
model in rules/model.tests. Reading a saved crate runs rules/obstacle.stet, so changing that or what it
calls needs `stet accept`.

The page uses Stet's own parts, with these exceptions. The finder draws its own list, since the combobox's
only stays open with a piece already chosen. The Inventory has its own search box, since every text field
needs its own undo (views/field.stet). Sortable is left out because the pieces' order means nothing, and
panes because the interview needs only one width.
