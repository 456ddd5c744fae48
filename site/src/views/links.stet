// The part of a piece's sheet that lists its links, with the buttons to make, glue and remove them.
import icons { Icon }
import ../bench
import ../changes
import ../rules/link { Bond, Link }
import ../rules/member { Member }
import ../wording/explanation { borrowed_side }
import ../wording/words { capitalized, tag }
import ./chip { Chip }
import ./finder { Finder }
import ./gluing { gluing_of }
import ./refusal { Refusal }
import ./warnings { Warnings }

pub view Links(member: Member) {
  var making: Bond? = none
  live gluing = gluing_of(member.piece)
  number = member.piece.number
  links = bench.sets.links.filter(link => link.has(number))

  fn stop_making() {
    @making = none
    Window.focus("links-heading")
  }

  fn remove(link: Link) {
    changes.unlink(link)
    Window.focus("links-heading")
  }

  <h3 id="links-heading" tabindex="-1">"Known links"</h3>
  if links.is_empty() {
    <p class="muted">"None yet. Link it only to a piece that you know it belongs with."</p>
  } else {
    <ul class="list" id="links">
      for link in links key link {
        other = bench.sets.member(link.other_than(number)).piece
        <li>
          <div>"{capitalized(link.bond.verb)} "<Chip piece={other}/></div>
          if link.bond == :fit {
            <button
              class="small"
              aria-label="Glue into one with {tag(other)}"
              on.click={@gluing.glue(link)}
            >
              "Glue into one"
            </button>
          }
          <button
            class="ghost icon"
            aria-label="Remove the link to {tag(other)}"
            on.click={remove(link)}
          >
            <Icon name={icons.unlink}/>
          </button>
        </li>
        if @gluing.refusal_of(link) is some(text) {
          <li><Refusal id="not-glued" text={text}/></li>
        }
      }
    </ul>
  }
  if borrowed_side(member, bench.sets) is some(why) { <p id="borrowed-side">{why}</p> }
  <Warnings disagreements={bench.sets.disagreements.filter(it => it.set == member.set)}/>
  if @making is some(bond) {
    <Finder piece={member.piece} bond={bond} on.done={stop_making()}/>
  } else if bench.crate.pieces.size > 1 {
    <div class="row">
      for bond in Bond.all {
        <button class="small" on.click={@making = bond}>
          <Icon name={icons.link}/>"{bond.label}…"
        </button>
      }
    </div>
  }
}
