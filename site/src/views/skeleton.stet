// Draws bones, alone or in their places on a skeleton.
import ../art/body
import ../art/pose
import ../art/shapes
import ../attention
import ../rules/anatomy { Bone, Portion }
import ../rules/animal { Placed }
import ../rules/proportions { Dimension }
import ../wording/words

// The page draws this once, and every fragment is cut to shape by it.
pub view PortionClips() {
  <svg class="clips" aria-hidden="true">
    for portion in Portion.all {
      <clipPath id="portion-{portion.name}"><path d={shapes.region(portion)}/></clipPath>
    }
  </svg>
}

// An address in a style has to be written out in full.
table clip(portion: Portion) -> Literal {
  :whole           => "url(#portion-whole)"
  :head_and_middle => "url(#portion-head_and_middle)"
  :middle_and_tail => "url(#portion-middle_and_tail)"
  :head            => "url(#portion-head)"
  :middle          => "url(#portion-middle)"
  :tail            => "url(#portion-tail)"
}

view Fragment(bone: Bone, portion: Portion, ...path) {
  <path class="found" d={shapes.outline(bone)} clip-path={clip(portion)} .../>
}

pub view BonePicture(bone: Bone, portion: Portion = :whole, calipers: Dimension? = none) {
  <svg class="bone-picture" viewBox="-6 -38 112 76" aria-hidden="true">
    <path class="missing" d={shapes.outline(bone)}/>
    <Fragment bone={bone} portion={portion}/>
    if calipers is some(dimension) { <path class="marks" d={shapes.caliper_marks(dimension)}/> }
  </svg>
}

pub view Skeleton(parts: [Placed], label: Str) {
  <svg class="skeleton-drawing" viewBox="0 24 900 390" role="img" aria-label={label}>
    <Backdrop/>
    for index, slot in pose.slots key index {
      <g transform={slot.transform()} data-bone={slot.bone.name} data-side={slot.side.name}>
        <path class="missing" d={shapes.outline(slot.bone)}/>
        for part in parts key part.member.piece.number {
          if part.member.piece.bone != slot.bone or part.side != slot.side { continue }
          <PlacedFragment part={part}/>
        }
      </g>
    }
  </svg>
}

// The keyboard reaches the same sheet by the piece's chip, under the drawing.
view PlacedFragment(part: Placed) {
  number = part.member.piece.number

  <Fragment
    bone={part.member.piece.bone}
    portion={part.member.piece.portion}
    role="presentation"
    data-number={number}
    data-tip="{words.number_tag(number)}: {words.piece_name(part.member.piece)}"
    class.guess={part.is_guess()}
    class.pointed={attention.pointed == number}
    on.click={attention.open(number)}
    on.pointerenter={attention.point_at(number)}
    on.pointerleave={attention.point_at(none)}
  />
}

view Backdrop() {
  <path class="flesh" d={body.silhouette}/>
  <path class="ribs" d={body.ribs}/>
  <path class="digits" d={body.digits}/>
  <path class="backdrop" d={body.backbone}/>
  <path class="backdrop" d={body.skull} fill-rule="evenodd"/>
  <path class="backdrop" d={body.other_bones}/>
  <text x="350" y="407">"left"</text>
  <text x="548" y="407">"right"</text>
}
