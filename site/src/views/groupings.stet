// One possible grouping of the crate, with a skeleton for each animal.
import icons { Icon }
import ../bench
import ../rules/animal { Animal }
import ../words
import ./chip { Chips }
import ./skeleton { Skeleton }

pub view Groupings() {
  live count = bench.findings.groupings.size

  <div class="stack">
    <div class="row">
      <p class="muted" id="which-grouping">
        if @count == 1 {
          "A possible grouping"
        } else {
          "Possible grouping {bench.grouping_index + 1} of {@count} on show. There may be others."
        }
      </p>
      if @count > 1 {
        <button class="small end" on.click={bench.show_next_grouping()}>
          <Icon name={icons.shuffle}/>"Another grouping"
        </button>
      }
    </div>
    for index, animal in bench.grouping.animals key index {
      <AnimalCard index={index} animal={animal}/>
    }
  </div>
}

view AnimalCard(index: Size, animal: Animal) {
  <article class="card animal {bench.color(index)}">
    <header>
      <h3>{words.animal_name(index)}</h3>
      <p class="summary">
        "{animal.parts.size.with_noun("piece", "pieces")}, {words.animal_summary(animal)}"
      </p>
    </header>
    <Skeleton parts={animal.parts} label="The skeleton of {words.animal_name(index)}"/>
    <Chips pieces={animal.parts.map(part => part.piece)}/>
    if animal.parts.any(part => part.is_guess()) {
      <small class="muted">
        "A pale, dashed bone is of unknown side, and is drawn where there's room."
      </small>
    }
  </article>
}
