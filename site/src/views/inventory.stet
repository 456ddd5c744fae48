// Every piece in the crate, in a table to search and sort.
import browser
import icons { Icon }
import extra/data_table { Query, column }
import ../attention
import ../bench
import ../chosen
import ../wording/catalog
import ../wording/words { number_tag }
import ./colors
import ./field { Field }

pub view Inventory() {
  live lines = catalog.lines(bench.crate, chosen.grouping)
  live columns = [
    column("number", "No."),
    column("bone", "Bone", cell_class: "wrap", also_shows: ["note"]),
    column("side", "Side"),
    column("portion", "Portion", cell_class: "wrap"),
    column("maturity", "Maturity"),
    column("millimeters", "Measured", cell_class: "wrap", also_shows: ["dimension"]),
    column("animal", "Animal"),
    column("links", "Links", cell_class: "wrap"),
  ]
  live table = data_table.table(@lines, line => "{line.number}", @columns, default_sort: "number")

  <article class="card stack" id="inventory">
    <div class="row">
      <Field
        type="search"
        aria-label="Search the pieces"
        placeholder="Search the pieces"
        text={@table.shown_query.search}
        on.input={@table.show(Query { ..@table.shown_query, search: value, page: 1 })}
      />
      <button
        class="small end"
        disabled={@lines.is_empty()}
        on.click={Files.download(File([catalog.as_csv(@lines)], "catalog.csv"))}
      >
        <Icon name={icons.download}/>"Download as CSV"
      </button>
    </div>
    <data_table.Table
      table={@table}
      label="Pieces"
      empty="No piece has been described yet."
      class="in-pane"
    >
      view cell(line, field) {
        match field {
          "number" => <button
            class="link tag"
            aria-label="Open {number_tag(line.number)}"
            on.click={attention.open(line.number)}
          >
            {number_tag(line.number)}
          </button>
          "bone" => <div>{line.bone} <small class="note">{line.note}</small></div>
          "millimeters" => <div>
            if line.millimeters is some(number) { "{number} mm " } <small>{line.dimension}</small>
          </div>
          "animal" => <strong class="letter {colors.of_piece(line.number)}">{line.animal}</strong>
          "links" => if not line.links.is_empty() { <LinkList number={line.number}/> }
          else => "{@table.cell_text(line, field)}"
        }
      }
    </data_table.Table>
    <data_table.Footer table={@table}/>
  </article>
}

view LinkList(number: Int) {
  <div>
    for at, phrase in words.link_phrases(number, bench.crate.links) key at {
      if at > 0 { " " }
      if phrase.is_tag { <span class="tag">{phrase.text}</span> } else { {phrase.text} }
    }
  </div>
}
