// The verdict, its warnings and where a piece could go, for the page and for the written report.
import ../rules/findings { Findings }
import ../rules/grouping { Grouping }
import ../rules/member { Member }
import ../rules/sets { Disagreement, Sets }
import ./words { tag }

pub fn headline(findings: Findings) -> Text {
  match findings.verdict() {
    :empty => "The crate is empty"
    :one_animal => "It could be one animal"
    :awkward_fit => "It won't go together as one"
    :several => "At least {findings.minimum()} animals"
  }
}

pub fn recommendation(findings: Findings) -> Text {
  match findings.verdict() {
    :empty => "Describe the first bone, and a skeleton will begin to fill in."
    :one_animal => "The minimum is 1, and every piece fits one skeleton. That allows cataloging them together, but doesn't prove that they belong."
    :awkward_fit =>
      "The minimum is 1, since no two pieces clash. Even so, don't catalog the crate as one animal."
    :several => "Don't catalog this crate as one animal."
  }
}

// Explains why more skeletons are drawn than the minimum, if they are.
pub fn shortfall(findings: Findings) -> Text? {
  if findings.animals_drawn() <= findings.minimum() { return none }
  has_guesses =
    findings.groupings[0].animals.any(animal => animal.parts.any(part => part.is_guess()))
  hint = if has_guesses { " Telling the unknown sides apart may close the gap." } else { "" }
  "The best grouping found takes {findings.animals_drawn()} skeletons. Pieces can fit two at a time and still not all fit together.{hint}"
}

// What a set's disagreement means for the count, and which pair to look at.
pub fn warning(it: Disagreement) -> Text {
  "The {it.aspect.plural} of {tag(it.first)} and {tag(it.second)} disagree, though links put them in one animal. Check them again. Meanwhile all the {it.aspect.plural} in their set are left out."
}

// Which animal a piece is drawn in, and which others could take its set as they stand.
pub fn homes(member: Member, sets: Sets, grouping: Grouping) -> Text {
  home = grouping.animal_of(member.piece.number)
  elsewhere = room(member, sets, grouping)
    else room_in("no other animal in this grouping", sets.set_of(member))
  "It's drawn in {words.animal_name(home)}. {elsewhere}"
}

// Names the other animals that could take its set, or is none if there aren't any.
pub fn room(member: Member, sets: Sets, grouping: Grouping) -> Text? {
  set = sets.set_of(member)
  var others = List<Text>()
  for index, animal in grouping.animals {
    if not animal.has(member.piece.number) and animal.has_room_for(set) {
      others.push(words.animal_name(index))
    }
  }

  if others.is_empty() { none } else { room_in(words.listed(others), set) }
}

fn room_in(animals: Str, set: [Member]) -> Text {
  "There's room for {if set.size == 1 { "it" } else { "its whole set" }} in {animals}."
}
