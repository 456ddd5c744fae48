// Why a link, a correction or a gluing was refused.
import ../rules/glue { Hindrance }
import ../rules/obstacle { Obstacle }
import ../rules/piece { Piece }
import ./words { tag }

pub fn for_obstacle(obstacle: Obstacle) -> Text {
  match obstacle {
    :missing_piece => "One of the two is no longer in the crate."
    :linked_twice => "The two already have a link."
    :different_bones(a, b) => misfit(a, b, "they're from the {a.bone.label} and the {b.bone.label}")
    :shared_third(a, b) => misfit(a, b, "both have the {words.shared_thirds(a, b)}")
    :opposite_sides(a, b) => misfit(a, b, "{tag(a)} is {a.side.name} and {tag(b)} is {b.side.name}")
    :crowded(pieces) => "Links would put {words.listed(pieces.map(tag))} in one animal, which would then have the same part of one {pieces[0].bone.label} twice."
  }
}

fn misfit(a: Piece, b: Piece, trouble: Str) -> Text {
  "Fits would make one bone of {tag(a)} and {tag(b)}, but {trouble}."
}

pub fn for_hindrance(hindrance: Hindrance) -> Text {
  match hindrance {
    :no_fit => "The two are no longer linked as a fit."
    :gap(a, b) => "Neither {tag(a)} nor {tag(b)} has the {a.bone.middle}, so the piece would have a gap. Glue the {a.bone.middle} to one of them first. Or if the two ends meet, correct one to include the {a.bone.middle}."
  }
}
