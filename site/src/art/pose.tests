test "every bone has one slot on each side that it can be from" {
  for bone in Bone.all {
    for side in [Side.left, :right, :midline] {
      expected = if bone.can_be(side) { 1 } else { 0 }
      expect slots.count(it => it.bone == bone and it.side == side) == expected
    }
  }
}

fn slot_of(bone: Bone, side: Side) -> Slot {
  slots.first_where(it => it.bone == bone and it.side == side) else panic("there's no such slot")
}

fn distance(a: Point, b: Point) -> F64 {
  ((a.x - b.x) * (a.x - b.x) + (a.y - b.y) * (a.y - b.y)).sqrt()
}

// The shortest bone is 40 units long, so an end that's this near is at the joint.
fn touch(a: Point, b: Point) -> Bool { distance(a, b) < 16.0 }

test "each limb is joined up from bones of one side, each the right way round" {
  side = each(Side.left, :right)
  expect touch(slot_of(:scapula, side).head, slot_of(:humerus, side).head)
  for (upper, lower) in [
    (Bone.humerus, Bone.ulna),
    (:femur, :tibia),
    (:femur, :fibula),
    (:tibia, :metatarsal),
  ] {
    expect touch(slot_of(upper, side).tail, slot_of(lower, side).head)
  }

  expect touch(slot_of(:fibula, side).tail, slot_of(:tibia, side).tail)

  // The fibula lies behind the tibia.
  expect slot_of(:tibia, side).head.x < slot_of(:fibula, side).head.x
}

test "the left leg strides forward, and the other left bones are nearer, so they reach lower" {
  for bone in Bone.all.filter(it => it.is_paired) {
    (left, right) = (slot_of(bone, :left), slot_of(bone, :right))
    if bone is :femur | :tibia | :fibula | :metatarsal {
      expect left.head.x < right.head.x and left.tail.x < right.tail.x
    } else {
      expect left.head.y > right.head.y and left.tail.y > right.tail.y
    }
  }
}

test "the skull and the hips are in their places, and face the snout" {
  side = each(Side.left, :right)
  (jaw, skull, sacrum) =
    (slot_of(:dentary, side), slot_of(:braincase, :midline), slot_of(:sacrum, :midline))
  expect jaw.head.x < jaw.tail.x < skull.head.x < skull.tail.x < sacrum.head.x < sacrum.tail.x

  // The pubis hangs forward from under the sacrum, and the ischium backward.
  (pubis, ischium) = (slot_of(:pubis, side), slot_of(:ischium, side))
  expect pubis.tail.x < sacrum.head.x < pubis.head.x < slot_of(:femur, side).head.x
  expect slot_of(:femur, side).head.x < ischium.head.x < sacrum.tail.x < ischium.tail.x
}

test "the far side is drawn first" {
  order = slots.map(it => it.side)
  expect order
    == List.filled(10, Side.right) + List.filled(2, Side.midline) + List.filled(10, Side.left)
}
