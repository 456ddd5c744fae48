// One possible grouping of the crate, with a skeleton for each animal.
import icons { Icon }
import extra/zoomable { Zoomable }
import ../bench
import ../chosen
import ../rules/animal { Animal }
import ../rules/member { Member }
import ../rules/piece { Piece }
import ../wording/words
import ./chip { Chips }
import ./colors
import ./skeleton { Skeleton }

pub view Groupings() {
  live count = bench.findings.groupings.size

  if bench.crate.pieces.is_empty() {
    <article class="card blank">
      <Skeleton parts={[]} label="An empty skeleton"/>
      <p class="muted">
        "The outlined bones are the ones that count, since an animal has each only once."
      </p>
    </article>
    return
  }

  <div class="stack">
    <div class="row">
      <p class="muted" id="which-grouping">
        if @count == 1 {
          "A possible grouping"
        } else {
          "Possible grouping {chosen.index + 1} of the {@count} found"
        }
      </p>
      if @count > 1 {
        <button class="small end" on.click={chosen.show_next()}>
          <Icon name={icons.shuffle}/>"Another grouping"
        </button>
      }
    </div>
    for index, animal in chosen.grouping.animals key index {
      <AnimalCard index={index} animal={animal}/>
    }
  </div>
}

view AnimalCard(index: Size, animal: Animal) {
  <article class="card animal {colors.of_animal(index)}">
    <header>
      <h3>{words.animal_name(index)}</h3>
      <p class="summary">
        "{animal.parts.size.with_noun("piece", "pieces")}, {words.animal_summary(animal)}"
      </p>
    </header>
    <Zoomable label="{words.animal_name(index)}, to zoom in on">
      <Skeleton parts={animal.parts} label="The skeleton of {words.animal_name(index)}"/>
    </Zoomable>
    <Contents members={animal.parts.map(part => part.member)}/>
    if animal.parts.any(part => part.is_guess()) {
      <small class="muted">
        "A dashed bone is of unknown side, and is drawn where there's room."
      </small>
    }
  </article>
}

// Each set has a box, so that what's known stands apart from what's only proposed.
view Contents(members: [Member]) {
  sets = by_set(members)
  unlinked = sets.filter(set => set.size == 1).map(set => set[0])

  for set in sets.filter(set => set.size > 1) key set[0].number {
    <div class="set" role="group" aria-label="The set of {words.tag(set[0])}">
      <small><Icon name={icons.link}/>"Known to belong together"</small>
      <Chips pieces={set}/>
    </div>
  }
  if not unlinked.is_empty() { <Chips pieces={unlinked}/> }
  if sets.size > 1 and unlinked.size < sets.size {
    <small class="muted">"Only pieces in the same box are linked. The rest is a proposal."</small>
  }
}

fn by_set(members: [Member]) -> List<List<Piece>> {
  var sets = Map<Size, List<Piece>>()
  for member in members { sets.get_or_insert(member.set, []).push(member.piece) }
  sets.values()
}
