// The advice as plain text, to file with the crate.
import ../rules/crate { Crate }
import ../rules/doubts
import ../rules/findings { Findings }
import ../rules/grouping { Grouping }
import ../rules/member { Member }
import ../rules/sets { Sets }
import ./advice
import ./explanation { borrowed_side, explain }
import ./words { tag }

pub fn title(crate: Crate) -> Str {
  if crate.name.is_blank() { "Unnamed crate" } else { crate.name }
}

pub fn write(crate: Crate, findings: Findings, grouping: Grouping) -> Text {
  var paragraphs: List<Text> = [
    title(crate),
    "{advice.headline(findings)}. {advice.recommendation(findings)}",
  ]
  if advice.shortfall(findings) is some(text) { paragraphs.push(text) }
  paragraphs.append(findings.sets().disagreements.map(advice.warning))
  paragraphs.push(evidence(findings))
  for index, animal in grouping.animals {
    heading = "{words.animal_name(index)}, in one possible grouping: {words.animal_summary(animal)}"
    paragraphs.push(
      section(heading, animal.parts.map(part => entry(part.member, findings.sets(), grouping)))
    )
  }

  paragraphs.push(caveats(findings.sets()))
  paragraphs.join("\n\n") + "\n"
}

// A piece, with what's known of where it belongs, and where else it could go.
fn entry(member: Member, sets: Sets, grouping: Grouping) -> Text {
  var remarks = List<Text>()
  links = words.links_of(member.piece, sets.links)
  if not links.is_empty() { remarks.push(links) }
  if borrowed_side(member, sets) is some(why) { remarks.push(why) }
  if advice.room(member, sets, grouping) is some(room) { remarks.push(room) }

  name = words.piece_in_full(member.piece)
  if remarks.is_empty() { name } else { "{name}. {remarks.join(" ")}" }
}

fn evidence(findings: Findings) -> Text {
  var lines = findings.witnesses.members.map(it => words.piece_in_full(it.piece))
  for (a, b) in findings.witnesses.pairs() {
    why = explain(a, b, findings.sets()) else panic("witnesses clash")
    lines.push("{tag(a.piece)} and {tag(b.piece)}: {why.text}")
  }

  section("The minimum of {findings.minimum()} rests on:", lines)
}

fn caveats(sets: Sets) -> Text {
  waiting = doubts.count_waiting(sets)
  "Sizes come from a sample table of proportions. {words.allowance_summary(sets.allowance)} Doubtful pieces still to measure: {waiting}."
}

fn section(heading: Str, lines: [Text]) -> Text {
  heading + lines.map(line => "\n  {line}").join("")
}
