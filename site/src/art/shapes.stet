// The outline of each bone, lying on its side with its head at x = 0 and its tail at x = 100.
import ../rules/anatomy { Bone, Portion, Zone }
import ../rules/proportions { Dimension }

pub table outline(bone: Bone) -> Str {
  :braincase  => `
    M0,-20 C18,-26 40,-24 56,-28 C66,-34 76,-32 80,-24 L94,-16 C94,-10 88,-9 84,-6 C96,-8 102,0 99,7
    C96,13 87,12 82,11 C82,20 80,28 73,29 C66,28 62,22 56,22 C52,26 50,31 44,30 C40,24 40,17 32,15
    L2,11 C6,6 20,5 30,2 C32,-6 22,-12 2,-13Z M46,-4 a5,4 0 1 0 10,0 a5,4 0 1 0 -10,0Z
    M64,3 a3,3 0 1 0 6,0 a3,3 0 1 0 -6,0Z
    `
  :dentary    => `
    M1,-6 L6,-6 L10,-15 L13,-6 L18,-6 L23,-17 L26,-6 L31,-6 L36,-17 L39,-6 L44,-6 L49,-16 L52,-6
    L57,-6 L61,-14 L64,-7 L69,-7 L72,-13 L75,-8 L98,-12 L90,-2 L100,14 C80,12 62,8 40,8 C24,8 14,9
    7,7 C2,5 0,0 1,-6Z
    `
  :sacrum     => `
    M0,0 L4,-4 L2,-20 Q10,-23 19,-21 L20,-9 L22,-22 Q30,-24 39,-22 L40,-9 L42,-23 Q50,-24 59,-22
    L60,-9 L62,-22 Q70,-23 79,-21 L80,-9 L83,-20 Q90,-21 98,-18 L96,-3 L100,1 L100,16 Q90,9 80,16
    Q70,9 60,16 Q50,9 40,16 Q30,9 20,16 Q10,9 0,16Z
    `
  :scapula    => `
    M1,-14 C6,-17 12,-14 16,-9 C30,-4 60,-4 78,-6 C86,-7 92,-10 98,-11 Q102,0 98,11 C90,9 84,6 76,5
    C58,4 40,4 30,7 C24,10 22,17 15,18 C8,18 3,14 2,8 C4,2 -2,-6 1,-14Z
    `
  :humerus    => `
    M0,-6 C0,-16 10,-18 18,-12 C32,-6 56,-8 76,-8 C84,-9 88,-15 95,-13 C102,-10 99,-3 99,0 C102,8
    98,15 91,14 C84,12 80,6 68,6 C56,6 48,9 42,17 C36,22 28,18 20,15 C8,14 0,8 0,-6Z
    `
  :ulna       => `
    M0,-12 C4,-19 14,-16 22,-11 C40,-6 62,-5 80,-7 C88,-9 94,-12 98,-9 Q102,0 98,9 C92,11 86,7 78,6
    C60,5 44,7 32,12 C26,17 19,18 17,12 C17,2 8,0 2,-4Z
    `
  :pubis      => `
    M0,-10 L10,-13 C14,-10 15,-6 22,-5 C44,-3 66,-3 80,-4 C88,-6 90,-16 94,-27 C100,-20 101,4 98,17
    C93,17 89,7 80,4 C60,3 40,4 26,6 C18,8 12,14 5,14 C1,8 5,0 0,-10Z
    `
  :ischium    => `
    M0,-13 L9,-15 C14,-8 22,-5 34,-4 C54,-3 72,-3 86,-4 C92,-6 96,-8 99,-6 Q101,2 98,10 C92,9 88,4
    82,4 C66,3 52,4 42,5 L36,13 L27,9 C20,10 14,16 6,16 L2,8 C9,4 8,-6 0,-13Z
    `
  :femur      => `
    M2,-6 C2,-12 12,-13 18,-8 C28,-6 34,-9 41,-8 C50,-4 70,-4 82,-7 C88,-13 98,-13 100,-6 C101,-2
    99,0 100,3 C100,9 92,11 85,8 C70,6 45,7 29,7 C25,11 18,12 15,8 C10,14 0,12 0,4 C0,0 2,-2 2,-6Z
    `
  :tibia      => `
    M1,-9 C4,-13 11,-11 16,-7 C34,-4 64,-4 82,-5 C90,-7 95,-11 99,-9 C101,-4 99,-2 100,2 C101,8
    97,11 92,9 C86,6 78,5 66,5 C48,5 34,6 24,9 C16,13 6,18 1,14 C-1,8 2,-2 1,-9Z
    `
  :fibula     => `
    M1,-8 C6,-10 12,-6 22,-4 C44,-2 70,-2 88,-3 C94,-5 100,-6 100,0 C100,6 94,5 88,3 C70,2 46,3 36,4
    C24,4 14,6 6,9 C0,10 0,0 1,-8Z
    `
  :metatarsal => `
    M0,-12 C8,-14 14,-9 26,-7 C44,-6 66,-6 80,-7 C86,-12 98,-12 100,-3 C101,8 90,13 82,8 C70,6 44,6
    26,8 C16,10 8,14 1,12 Q3,0 0,-12Z
    `
}

table bounds(zone: Zone) -> (Int, Int) {
  :head   => (-10, 33)
  :middle => (34, 66)
  :tail   => (67, 110)
}

// The region that a portion covers, with jagged edges where the bone broke.
pub fn region(portion: Portion) -> Text {
  down = broken_edge(bounds(portion.first).0)
  up = broken_edge(bounds(portion.last).1).reversed()
  "M{(down + up).join(" L")}Z"
}

fn broken_edge(x: Int) -> List<Text> {
  List.filled_by(21, step => "{x + [0, 2, -2, 1, -1][step % 5]},{step * 4 - 40}")
}

// The marks that show where to put the calipers.
pub table caliper_marks(dimension: Dimension) -> Str {
  :length         => "M0,26 V36 M0,31 H100 M100,26 V36"
  :width(:head)   => "M4,-26 H14 M9,-26 V26 M4,26 H14"
  :width(:middle) => "M45,-26 H55 M50,-26 V26 M45,26 H55"
  :width(:tail)   => "M88,-26 H98 M93,-26 V26 M88,26 H98"
}
