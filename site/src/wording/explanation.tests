import ../rules/anatomy { Bone }
import ../rules/piece { Piece }
import ../rules/proportions { Allowance }
import ../rules/quarry { articulated, fit, fossil, linked_jumble, numbered, sets_of }

fn text(a: Int, b: Int, sets: Sets) -> Text? { explain(sets.member(a), sets.member(b), sets)?.text }

test "a clash through links names the two that really clash, and the way to each" {
  sets = sets_of(
    [
      numbered(1, :ulna, :left),
      numbered(2, :femur, :left, :head),
      numbered(3, :femur, :unknown, :tail),
      numbered(4, :femur, :left, :tail),
      numbered(5, :sacrum, :midline),
    ],
    [articulated(2, 1), fit(2, 3), articulated(4, 5)],
  )

  side = "No. 3 counts as left, since it fits No. 2."
  expect text(3, 4, sets) == "Both have the knee end of the left femur. {side}"
  expect text(1, 5, sets)
    == "No. 1 clashes with No. 5 through No. 3 and No. 4. No. 3 and No. 4 both have the knee end of the left femur. No. 1 lay articulated with No. 2, which fits No. 3. {side} No. 5 lay articulated with No. 4."
  expect text(1, 3, sets) is none
}

test "two that clash by themselves are explained as if they had no links" {
  sets = sets_of(
    [
      numbered(1, :femur, :left),
      Piece { ..numbered(2, :ulna, :left), maturity: :juvenile },
      numbered(3, :femur, :left),
      Piece { ..numbered(4, :tibia, :left), maturity: :adult },
    ],
    [articulated(1, 2), articulated(3, 4)],
  )

  expect text(2, 4, sets) == "No. 2 is juvenile, and No. 4 is adult."
  expect text(3, 2, sets)
    == "No. 3 clashes with No. 2 through No. 1. No. 3 and No. 1 are both a whole left femur. No. 2 lay articulated with No. 1."
}

test "the way round a ring of links is the short one" {
  pieces = [Bone.ulna, :tibia, :fibula, :femur, :femur].map(bone => fossil(bone, :left))
  sets =
    sets_of(pieces, [articulated(1, 2), articulated(2, 3), articulated(3, 4), articulated(4, 1)])
  expect (text(1, 5, sets) else "").ends_with("femur. No. 1 lay articulated with No. 4.")
}

test "just the pairs that clash are explained" (seed: u64, allowance: Allowance) {
  sets = Sets(linked_jumble(seed, Size(2 + seed % 9), allowance))
  for a in sets.members {
    for b in sets.members { expect (explain(a, b, sets) is not none) == sets.clash(a, b) }
  }
}
