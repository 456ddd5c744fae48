// The findings in sentences, for the page and for the written report.
import ./rules/anatomy { Zone }
import ./rules/findings { Findings }
import ./rules/glue { Hindrance }
import ./rules/grouping { Grouping }
import ./rules/member { Member }
import ./rules/obstacle { Obstacle }
import ./rules/piece { Piece, clash }
import ./rules/proportions { Allowance }
import ./rules/sets { Disagreement, Sets }
import ./words { tag }

pub fn headline(findings: Findings) -> Text {
  match findings.verdict() {
    :empty => "The crate is empty"
    :one_animal => "It could be one animal"
    :awkward_fit => "It won't go together as one"
    :several => "At least {findings.minimum()} animals"
  }
}

pub fn recommendation(findings: Findings) -> Text {
  match findings.verdict() {
    :empty => "Describe the first bone, and a skeleton will begin to fill in."
    :one_animal => "The minimum is 1, and every piece fits one skeleton. That allows cataloging them together, but doesn't prove that they belong."
    :awkward_fit =>
      "The minimum is 1, since no two pieces clash. Even so, don't catalog the crate as one animal."
    :several => "Don't catalog this crate as one animal."
  }
}

// Explains why more skeletons are drawn than the minimum, if they are.
pub fn shortfall(findings: Findings) -> Text? {
  if findings.animals_drawn() <= findings.minimum() { return none }
  has_guesses =
    findings.groupings[0].animals.any(animal => animal.parts.any(part => part.is_guess()))
  hint = if has_guesses { " Telling the unknown sides apart may close the gap." } else { "" }
  "The best grouping found takes {findings.animals_drawn()} skeletons. Pieces can fit two at a time and still not all fit together.{hint}"
}

// Why two pieces can't be from one animal on their own evidence, or none if they can. `names` is
// for where "both" wouldn't say which two are meant.
pub fn reason(a: Piece, b: Piece, allowance: Allowance, names: Str? = none) -> Text? {
  claim (result is none) == (clash(a, b, allowance) is none)

  match try clash(a, b, allowance) {
    :duplicate => "{what_is_shared(a, b, names)}."
    :maturity => "{tag(a)} is {a.maturity.label}, and {tag(b)} is {b.maturity.label}."
    :size => {
      one = words.range(try a.body_lengths(allowance))
      other = words.range(try b.body_lengths(allowance))
      "{tag(a)} suits an animal of {one}, and {tag(b)} one of {other}."
    }
  }
}

fn what_is_shared(a: Piece, b: Piece, names: Str?) -> Text {
  if a.portion == :whole and b.portion == :whole {
    both_are = names.map(it => "{it} are both") else "Both are"
    return "{both_are} a whole {words.bone_name(a)}"
  }

  both = names.map(it => "{it} both") else "Both"
  "{both} have the {shared_thirds(a, b)} of the {words.bone_name(a)}"
}

fn shared_thirds(a: Piece, b: Piece) -> Text {
  zones = Zone.all.filter(zone => a.portion.has(zone) and b.portion.has(zone))
  words.listed(zones.map(zone => Text(a.bone.zone_name(zone))))
}

// Why a link or a correction was refused.
pub fn refusal(obstacle: Obstacle) -> Text {
  match obstacle {
    :missing_piece => "One of the two is no longer in the crate."
    :linked_twice => "The two already have a link."
    :different_bones(a, b) => misfit(a, b, "they're from the {a.bone.label} and the {b.bone.label}")
    :shared_third(a, b) => misfit(a, b, "both have the {shared_thirds(a, b)}")
    :opposite_sides(a, b) => misfit(a, b, "{tag(a)} is {a.side.name} and {tag(b)} is {b.side.name}")
    :crowded(pieces) => "Links would put {words.listed(pieces.map(tag))} in one animal, which would then have the same part of one {pieces[0].bone.label} twice."
  }
}

fn misfit(a: Piece, b: Piece, trouble: Str) -> Text {
  "Fits would make one bone of {tag(a)} and {tag(b)}, but {trouble}."
}

pub fn why_not_glued(hindrance: Hindrance) -> Text {
  match hindrance {
    :no_fit => "The two are no longer linked as a fit."
    :gap(a, b) => "Neither {tag(a)} nor {tag(b)} has the {a.bone.middle}, so the piece would have a gap. Glue the {a.bone.middle} to one of them first. Or if the two ends meet, correct one to include the {a.bone.middle}."
  }
}

// What a set's disagreement means for the count, and which pair to look at.
pub fn warning(it: Disagreement) -> Text {
  "The {it.aspect.plural} of {tag(it.first)} and {tag(it.second)} disagree, though links put them in one animal. Check them again. Meanwhile all the {it.aspect.plural} in their set are left out."
}

// Which animal a piece is drawn in, and which others could take its set as they stand.
pub fn homes(member: Member, sets: Sets, grouping: Grouping) -> Text {
  home = grouping.animal_of(member.piece.number) else panic("every piece is in an animal")
  elsewhere = room(member, sets, grouping)
    else room_in("no other animal in this grouping", sets.set_of(member))
  "It's drawn in {words.animal_name(home)}. {elsewhere}"
}

// Names the other animals that could take its set, or is none if there aren't any.
pub fn room(member: Member, sets: Sets, grouping: Grouping) -> Text? {
  set = sets.set_of(member)
  var others = List<Text>()
  for index, animal in grouping.animals {
    if not animal.has(member.piece.number) and animal.has_room_for(set) {
      others.push(words.animal_name(index))
    }
  }

  if others.is_empty() { none } else { room_in(words.listed(others), set) }
}

fn room_in(animals: Str, set: [Member]) -> Text {
  "There's room for {if set.size == 1 { "it" } else { "its whole set" }} in {animals}."
}

// The first pairs that can be made of these pieces, up to a limit.
pub fn pairs(pieces: [Member], limit: Int) -> List<(Member, Member)> {
  var found = List<(Member, Member)>()
  for index, one in pieces {
    for other in pieces[index + 1..] {
      if found.size == limit { return found }
      found.push((one, other))
    }
  }

  found
}
