// The sample table of proportions, so that anyone can check a size by hand.
import fields
import extra/data_table { column }
import ../rules/anatomy { Bone }
import ../rules/proportions { proportions, reference_decimeters }
import ../wording/words

data Row { bone: Text, length: Int, head: Int, middle: Int, tail: Int }
Row is fields.Fields

fn row_for(bone: Bone) -> Row {
  sizes = proportions(bone)
  Row {
    bone: words.capitalized(bone.label),
    length: sizes.length,
    head: sizes.head,
    middle: sizes.middle,
    tail: sizes.tail,
  }
}

pub view ReferenceTable() {
  live columns = [
    column("bone", "Bone"),
    column("length", "Length", numeric: true),
    column("head", "Near end", numeric: true),
    column("middle", "Middle", numeric: true),
    column("tail", "Far end", numeric: true),
  ]
  live table = data_table.table(Bone.all.map(row_for), row => row.bone, @columns)

  <article class="card stack" id="reference">
    <h3>"The sample table of proportions"</h3>
    <p class="muted">
      "Each bone's length and three widths, in millimeters, for an animal {words.meters(reference_decimeters)} m long. Other sizes are scaled in proportion. The near end is the one toward the body, or toward the snout. These are round figures for illustration, and not published data."
    </p>
    <data_table.Table table={@table} label="Proportions" cards={false}/>
  </article>
}
