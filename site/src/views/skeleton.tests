import test_tabs { BrowserTab, css }
import ../helpers { open_with, text_of }
import ../rules/quarry { fossil }

with test_tabs

// The x where a portion's region begins, and the x where it ends.
fn extent(tab: BrowserTab, portion: Str) -> (Text, Text) {
  path = tab.attribute(css("#portion-{portion} path"), "d") else panic("there's no such clip")
  corners = path.words().list()
  (corners[0].cut(',').0[1..], corners[corners.size - 1].cut(',').0[1..])
}

test "each portion covers its own thirds of a bone" {
  tab = open_with([])
  expect extent(tab, "whole") == ("-10", "110")
  expect extent(tab, "head_and_middle") == ("-10", "66")
  expect extent(tab, "middle_and_tail") == ("34", "110")
  expect extent(tab, "head") == ("-10", "33")
  expect extent(tab, "middle") == ("34", "66")
  expect extent(tab, "tail") == ("67", "110")
}

test "the left femur runs from the hip to the knee of the forward leg" {
  tab = open_with([fossil(0, :femur, :left), fossil(0, :femur, :right), fossil(0, :tibia, :left)])
  left = tab.bounding_box(css(".animal [data-number='1']"))
  right = tab.bounding_box(css(".animal [data-number='2']"))
  shin = tab.bounding_box(css(".animal [data-number='3']"))
  expect left.x < right.x and left.y + left.height * 0.8 < shin.y

  // The outline's head goes to the hip at (436, 142), and its tail to the knee at (402, 246).
  expect tab.attribute(css(".animal [data-bone=femur][data-side=left]"), "transform")
    == "matrix(-0.34 1.04 -1.04 -0.34 436 142)"
}

test "a click on a drawn bone opens its sheet" {
  tab = open_with([fossil(0, :ulna, :left), fossil(0, :sacrum, :midline)])
  tab.click(css(".animal [data-number='2']"))
  expect text_of(tab, "dialog h2") == "Sacrum"
}
