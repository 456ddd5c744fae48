// The first half of the interview: four questions about one piece.
import icons { Icon }
import ../bench
import ../changes
import ../rules/anatomy { Bone, Maturity, Portion, Side }
import ../rules/crate { max_pieces }
import ../rules/piece { Piece }
import ../wording/words { capitalized, number_tag }
import ./outcome
import ./skeleton { BonePicture }

// Each question holds the answers that came before it.
type Question =
  | which_bone
  | which_side(Bone)
  | which_portion(Bone, Side)
  | how_mature(Bone, Side, Portion)

var question = Question.which_bone

pub fn start_over() { @question = :which_bone }

fn ask(next: Question) {
  @question = next
  Window.focus("question")
}

fn choose_bone(bone: Bone) {
  outcome.clear()
  ask(if bone.is_paired { :which_side(bone) } else { :which_portion(bone, :midline) })
}

fn go_back() {
  ask(match @question {
    :how_mature(bone, side, _) => :which_portion(bone, side)
    :which_portion(bone, _) if bone.is_paired => :which_side(bone)
    else => :which_bone
  })
}

fn finish(piece: Piece) {
  minimum = bench.findings.minimum()
  if changes.add(piece) is some(number) {
    outcome.tell("Added {number_tag(number)}: {words.piece_name(piece)}.", minimum)
  } else {
    outcome.tell("That piece wasn't added, since the crate has no room for it.", minimum)
  }

  ask(:which_bone)
}

pub view Describe() {
  if bench.crate.is_full() {
    <p class="alert warning">
      "The crate is full, at {max_pieces} pieces. Remove one to add another."
    </p>
    return
  }

  match @question {
    :which_bone => <WhichBone/>
    :which_side(bone) => <WhichSide bone={bone}/>
    :which_portion(bone, side) => <WhichPortion bone={bone} side={side}/>
    :how_mature(bone, side, portion) => <HowMature
      piece={Piece { number: 0, bone, side, portion }}
    />
  }
}

view WhichBone() {
  <Prompt title="What bone is it?" about="Piece {number_tag(bench.crate.next_number() else 0)}">
    "Leave out ribs, teeth and loose vertebrae, since one animal has many."
  </Prompt>
  <div class="tiles bones">
    for bone in Bone.all {
      <Answer label={capitalized(bone.label)} hint={bone.place} on.choose={choose_bone(bone)}>
        <BonePicture bone={bone}/>
      </Answer>
    }
  </div>
}

table side_answer(side: Side) -> (Str, Str) {
  :left  => ("Left", "The animal's own left.")
  :right => ("Right", "The animal's own right.")
  else   => ("Can't tell", "It's no duplicate, unless a fit gives it a side.")
}

view WhichSide(bone: Bone) {
  <Prompt title="Which side is it from?" about={capitalized(bone.label)}>
    "Don't guess. A wrong side can make two animals out of one."
  </Prompt>
  <div class="tiles">
    for side in [Side.left, :right, :unknown] {
      (label, hint) = side_answer(side)
      <Answer label={label} hint={hint} on.choose={ask(:which_portion(bone, side))}/>
    }
  </div>
}

view WhichPortion(bone: Bone, side: Side) {
  name = words.bone_name(Piece { number: 0, bone, side, portion: :whole })

  <Prompt title="Which portion survives?" about={capitalized(name)}>
    "Count a part only if more than half of it is there. Then two halves of one bone can't both claim the {bone.middle}. Leave out a scrap that has no such part."
  </Prompt>
  <div class="tiles portions">
    for portion in Portion.all {
      <Answer
        label={capitalized(words.portion_name(bone, portion))}
        on.choose={ask(:how_mature(bone, side, portion))}
      >
        <BonePicture bone={bone} portion={portion}/>
      </Answer>
    }
  </div>
}

view HowMature(piece: Piece) {
  <Prompt title="How mature does it look?" about={capitalized(words.piece_name(piece))}>
    "Go by the surface and the sutures, and not by the size."
  </Prompt>
  <div class="tiles">
    for maturity in Maturity.all {
      <Answer
        label={if maturity == :unknown { "Can't tell" } else { capitalized(maturity.label) }}
        hint={maturity.signs}
        on.choose={finish(Piece { ..piece, maturity })}
      />
    }
  </div>
}

view Prompt(title: Str, about: Str, children: view()) {
  <div class="prompt">
    <div class="row">
      <span class="eyebrow">{about}</span>
      if @question != :which_bone {
        <button class="ghost small end" on.click={go_back()}>
          <Icon name={icons.arrow_left}/>"Back"
        </button>
      }
    </div>
    <h2 id="question" tabindex="-1">{title}</h2>
    <p class="muted">children()</p>
  </div>
}

view Answer(label: Str, hint: Str = "", on.choose, children: view()) {
  <button class="plain answer" aria-label={label} aria-description={hint} on.click={on.choose()}>
    children()
    <strong>{label}</strong>
    if not hint.is_empty() { <small>{hint}</small> }
  </button>
}
