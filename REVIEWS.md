# Reviews

Each review describes the code as it was then. Since these two, bugs 1, 2, 3, 6 and 7 have been mended, as
has holding Enter on "Lay articulated…". The owner has allowed what bug 8 describes, and kept the refusal
to glue two ends. Of bug 4, `No. 3, right femur` now finds its piece. The rest of 4 is open, with 5, 9 and 10.

## 2027-01-09, at 721e42b (after gluing)

**Tried,** on the built page in Chromium:

- About 2,600 random steps (glue, link, unlink, remove, undo, redo) on 270 small crates, against a model
  written apart from the code. The saved crate, verdict, witnesses and drawings agreed at every step.
- The Inventory from 320 to 1920 px, double clicks, two tabs, Back after another tab's change, full
  storage, a killed browser, odd or cut-short files, the report and the CSV.
- Over 1,500 truthful crates of up to 200 pieces, against the number of animals that they came from.
  On 22 other full crates, loading, removing a piece and writing the report each took under a second.

No proved rule failed, and I found no bug in gluing itself. Nothing below has been mended.

### Bugs, worst first

**1. A large linked crate with unknown sides is drawn as two to five times too many skeletons.** Save
what this prints as legs.json, and Open it. It's 40 legs of unknown side in 168 pieces, each leg a set.

```python
import json
breaks = [["whole"], ["head", "middle"], ["middle", "tail"], ["head"], ["tail"]]
pieces, links = [], []
for at, bone in enumerate(["femur", "tibia", "fibula"] * 40):
    for part, portion in enumerate(breaks[at % 5]):
        n = len(pieces) + 1
        pieces.append(dict(number=n, bone=bone, side="unknown", portion=portion))
        if part or bone != "femur":
            links.append(dict(first=n - 1, second=n, bond="fit" if part else "articulated"))
print(json.dumps(dict(name="Legs", allowance="usual", is_practice=False, pieces=pieces, links=links)))
```

- *Right:* 20 skeletons at most, since any two of these legs can be one animal's left and right. README.md
  allowed a hard crate just "an extra skeleton". With 36 legs the page draws 16, and with the 40 linked in
  pairs it draws 20.
- *Seen:* "The best grouping found takes 40 skeletons", on the page and in the report. Every leg is an
  animal of its own, while No. 1's sheet says that there's room for its set in all 39 others.
- *How often:* it happened to 8 of 12 random, truly linked crates of hips and legs from 12 animals, with
  90% of sides unknown, and to 3 of 12 with 80%. With all unknown, one such crate was drawn as 63. None
  had sizes or maturities. I didn't see it with ten animals or fewer, or without links.

**2. Typing one piece's number and Enter can link another.** Nos. 1, 2 and 3 are a left femur's hip end,
shaft and knee end. No. 3 is noted "HC-17", and 1 and 2 lay articulated. On No. 2's sheet choose "Fits at
the break…", type `No. 1`, and press Enter.

- *Right:* no link, since that pair has one already. README.md says that a number is found "typed in full".
- *Seen:* No. 3 is the only piece offered, and Enter saves a fit between 2 and 3.
- *Likewise:* No. 2 is noted "HC 3", and No. 3 "HC 4". From No. 1, typing `HC 3` offers No. 3 first, and
  Enter links it.

**3. A reading typed for one crate's bone turns up on another crate's.** Have a crate of a left femur and
a left tibia. Open a file of a right femur and a left fibula, all four whole and unmeasured. In "Measure
pairs", type 500 for No. 1, and press Undo.

- *Right:* the first crate is back with empty fields, since nobody measured its femur.
- *Seen:* its left femur's field holds 500, ready for Compare.

**4. Two searches miss a piece that's there.** Both are on the first practice crate.

- In the Inventory, search for `No. 10`. *Right:* the row that reads "No. 10". *Seen:* "No results". So
  too for `860 mm`, which No. 1's row shows.
- When choosing a piece to link, type `juvenile tibia`, or `No. 3, right femur` as the list spells it.
  *Right:* No. 11, or No. 3, since README.md says "any words of its description". *Seen:* nothing is offered.

**5. The interview asks "A left and a right?" of two pieces that can't be.** Nos. 1 and 2 are a left
femur's hip end and knee end. No. 1 lay articulated with No. 3, a whole femur of unknown side, and No. 2
with No. 4, a whole right femur. Nos. 3 and 4 can't be measured. Go to "Measure pairs".

- *Right:* a heading that could be true of two left pieces.
- *Seen:* "A left and a right?" over Nos. 1 and 2. With like links, it asks that of a sacrum's two ends.

### For the owner to decide

- **Gluing can turn "At least 2 animals" into "It could be one animal", with no warning.** An adult hip
  end fits an old adult shaft and knee end, and there's a juvenile tibia that can't be measured. Glued,
  the femur's maturity is unknown, as the ticket asks, though both fragments ruled the juvenile out.
- **A glued-away number is given out again.** Glue the only two pieces, and the next bone is No. 2, while
  the old "2" may still be written on the glued bone.
- **Two ends with no middle third can't be glued,** as README.md's open question says. The page does say why.
- **A killed browser loses the latest work.** Two pieces entered 20 and 28 s before the kill were gone
  afterward, and nothing said so. README.md doesn't mention this limit of a browser's storage.

## 2027-01-09, at 8b37471 (a second look at the same code)

**Tried,** on the built page in Chromium, where the review above didn't look:

- 4,200 random corrections and comparisons on 600 small crates, at every preservation, against a model
  written from README.md. The refusals, the minimum, the number of skeletons, the interview's pairs, and
  each sheet's clashes, reasons, joins and room agreed at every step.
- Over 9,000 truthful crates of up to 200 pieces, from one to six kinds of bone and up to 100 animals.
  No minimum was too high, and none took over 2.5 s.
- Short windows, touch, the keyboard, printing, high contrast, blocked storage, odd names and notes, the
  Inventory's sorting, the limit of 100 undos, and all three practice crates to their reports.

No proved rule failed. Nothing below has been mended, and the bugs are numbered on from those above.

### Bugs, worst first

**6. On a laptop's screen the interview's two tabs vanish, and a mouse can't get back to describing
bones.** In a window whose page is 1366 × 768 px, start a new crate, add a whole left femur and a whole
left tibia, and click "2. Measure pairs".

- *Right:* "1. Describe bones" is still there, or can be scrolled to. It's the way to add the next bone.
- *Seen:* both tabs are gone, and scrolling doesn't bring them back. The pair's form has no other way out,
  short of answering it or reloading. The keyboard still reaches the tabs, unseen.
- *Where:* at widths from 960 px. In this case they're whole at a height of 840 px, a sliver at 800, and
  gone at 780. At 657 they also go after adding a bone, and at 600 a first visit has none.

**7. Ctrl+Z in a measurement's field erases the crate's name.** Start a new crate, type the name
"Quarry 7", and add the same two bones. In "Measure pairs", type 85 for No. 1, press Ctrl+Z twice, and
type 850.

- *Right:* the field holds 850, and the crate is still "Quarry 7".
- *Seen:* the second press blanks the name and moves the cursor there, so the crate is saved as "850".
  From an empty field, one press does it. The Undo button brings the name back, until a reload.

**8. A typed reading is thrown away, and Undo doesn't bring it back.** README.md says that readings "wait
in their fields" until Compare or a reload, and that the page "asks before it replaces anything that
you've entered".

- With those two bones, type 850 for No. 1 in "Measure pairs", remove No. 1, and press Undo. *Right:* 850
  is in its field. *Seen:* the field is empty.
- On a first visit, type 177 for No. 4 in "Measure pairs", and choose New crate. *Right:* the page asks
  first. *Seen:* it doesn't, and after Undo the field is empty.

**9. The verdict says "The count could rise" when it can't.** Nos. 1 and 2 are whole left femurs. No. 1
can't be measured, and No. 2 is 850 mm. No. 3 is an unmeasured whole left tibia. No maturity is known.

- *Right:* no such promise. No. 3 can go with No. 1 whatever it measures, so the count stays at 2.
- *Seen:* "The count could rise. Measure 1 doubtful piece". Readings of 1, 100, 720 and 3000 mm all leave 2.

**10. The chart of sizes has no bars on paper, or in high contrast.** On a first visit, choose Sizes and
print with backgrounds off, as they are by default. Or turn on the system's forced colors.

- *Right:* a bar for each measured piece, since the chart explains itself by whether "bars don't meet".
- *Seen:* the names and ranges, with nothing between them.

### For the owner to decide

- **A printed page doesn't name its crate,** or say that it's a practice one. Nor does a practice crate's
  report say that its bones and readings are made up.
- **Centimeters aren't questioned for a large animal.** Beside an adult tibia of 800 mm, a femur typed as
  85 gets "Is it in millimeters?". Typed as 95 it gets no warning, and proves a second adult, 0.8–1.1 m long.
- **Correcting the bone can move a fragment to the other joint.** Change a femur's knee end to a tibia, and
  the form's portion turns to "Ankle end" unasked. Beside another such end, saving that proves two animals.
- **Ctrl+Z does nothing while a piece's sheet is open,** which is where gluing leaves you.
- **Holding Enter on "Lay articulated…" links the first piece in the list,** with nothing typed or chosen.
- **An extra skeleton is commoner than README.md's figures suggest,** once there are many animals. Of 6,342
  truthful crates without links, 58 were drawn with one more than they came from, the smallest being 36
  pieces from six animals. In 15 of them the minimum could be met, yet the page explains the gap by
  "Pieces can fit two at a time and still not all fit together".
