import test_tabs { BrowserTab, css }
import ../art/pose
import ../helpers { open_with, text_of }
import ../rules/quarry { fossil }

with test_tabs

// The x where a portion's region begins, and the x where it ends.
fn extent(tab: BrowserTab, portion: Str) -> (Text, Text) {
  path = tab.attribute(css("#portion-{portion} path"), "d") else panic("there's no such clip")
  corners = path.words().list()
  (corners[0].cut(',').0[1..], corners[corners.size - 1].cut(',').0[1..])
}

test "each portion covers its own thirds of a bone" {
  tab = open_with([])
  expect extent(tab, "whole") == ("-10", "110")
  expect extent(tab, "head_and_middle") == ("-10", "66")
  expect extent(tab, "middle_and_tail") == ("34", "110")
  expect extent(tab, "head") == ("-10", "33")
  expect extent(tab, "middle") == ("34", "66")
  expect extent(tab, "tail") == ("67", "110")
}

test "the left femur runs from the hip to the knee of the forward leg" {
  tab = open_with([fossil(:femur, :left), fossil(:femur, :right), fossil(:tibia, :left)])
  left = tab.bounding_box(css(".animal [data-number='1']"))
  right = tab.bounding_box(css(".animal [data-number='2']"))
  shin = tab.bounding_box(css(".animal [data-number='3']"))
  expect left.x < right.x and left.y + left.height * 0.8 < shin.y

  // The outline's head goes to the hip at (436, 142), and its tail to the knee at (402, 246).
  expect tab.attribute(css(".animal [data-bone=femur][data-side=left]"), "transform")
    == "matrix(-0.34 1.04 -1.04 -0.34 436 142)"
}

test "every bone of a whole skeleton is drawn in the place for its own side" {
  tab = open_with(pose.slots.map(slot => fossil(slot.bone, slot.side)))
  for index, slot in pose.slots {
    piece = "[data-number='{index + 1}']"
    expect tab.count(css(".animal {piece}")) == 1
    expect tab.attribute(css(".animal g[transform='{slot.transform()}'] {piece}"), "d")
      == shapes.outline(slot.bone)
  }
}

test "the words left and right stand under the feet of those sides" {
  tab = open_with([fossil(:metatarsal, :left), fossil(:metatarsal, :right)])
  for (word, number) in [("left", 1), ("right", 2)] {
    label = tab.bounding_box(css(".animal text", text: word))
    foot = tab.bounding_box(css(".animal [data-number='{number}']"))
    expect (label.x - foot.x).abs() < foot.height * 1.5 and label.y > foot.y
  }
}

test "a click on a drawn bone opens its sheet" {
  tab = open_with([fossil(:ulna, :left), fossil(:sacrum, :midline)])
  tab.click(css(".animal [data-number='2']"))
  expect text_of(tab, "dialog h2") == "Sacrum"
}
