import ./assembly { groupings }
import ./quarry { dig, sets_of }
import ./witnesses { Witnesses }

test "when the first search gives up and a variation doesn't, only the smaller are offered" {
  sets = sets_of(dig(2516, 5, 200))
  expect count_animals(with_fewest_animals(sets, Clashes(sets), 5)) == 6
  expect groupings(sets, Witnesses.find(sets).minimum()).all(it => it.animals.size == 5)
}
