import ../rules/quarry { articulated, fit, numbered }

test "a piece's links are listed by their kind, in the order of their numbers" {
  links = [articulated(9, 1), fit(1, 3), articulated(1, 10), fit(2, 3), articulated(4, 1)]
  expect links_of(numbered(1, :femur, :left), links)
    == "Fits No. 3. Lay articulated with No. 4, No. 9 and No. 10."
  expect link_phrases(1, links).filter(it => it.is_tag).map(it => it.text)
    == ["No. 3.", "No. 4,", "No. 9", "No. 10."]
  expect links_of(numbered(5, :femur, :left), links) == ""
}
