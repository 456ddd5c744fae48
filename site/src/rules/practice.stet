// Made-up crates to learn on. Each has readings in store for the bones that aren't measured yet.
import ./anatomy { Bone, Maturity, Portion, Side }
import ./crate { Crate }
import ./piece { Measurement, Piece }
import ./proportions { Millimeters }

pub table Practice | title: Str {
  bonebed          | "Hollow Creek bonebed"
  broken_leg       | "The broken leg"
  worn_shins       | "Three worn shins"
}

type Reading = known(Millimeters) | in_store(Millimeters) | crushed
type Row = (Bone, Side, Portion, Maturity, Reading)

// It looks like an adult and a juvenile, until the calipers find a second, smaller adult.
const bonebed: List<Row> = [
  (:femur, :left, :whole, :adult, :known(860)),
  (:tibia, :left, :whole, :adult, :known(731)),
  (:femur, :right, :head_and_middle, :adult, :known(204)),
  (:femur, :right, :tail, :unknown, :in_store(183)),
  (:sacrum, :midline, :whole, :adult, :known(605)),
  (:scapula, :left, :whole, :adult, :known(735)),
  (:dentary, :left, :whole, :unknown, :known(476)),
  (:humerus, :left, :whole, :adult, :known(366)),
  (:pubis, :left, :whole, :adult, :known(712)),
  (:femur, :left, :middle_and_tail, :juvenile, :known(96)),
  (:tibia, :right, :whole, :juvenile, :known(375)),
  (:braincase, :midline, :whole, :juvenile, :known(101)),
  (:ischium, :right, :whole, :juvenile, :known(318)),
  (:humerus, :unknown, :whole, :juvenile, :in_store(188)),
  (:tibia, :right, :whole, :adult, :in_store(540)),
  (:ulna, :right, :whole, :adult, :in_store(204)),
  (:metatarsal, :right, :whole, :unknown, :in_store(270)),
  (:fibula, :unknown, :head_and_middle, :unknown, :crushed),
]

const broken_leg: List<Row> = [
  (:femur, :left, :head, :subadult, :in_store(171)),
  (:femur, :left, :tail, :adult, :in_store(155)),
  (:femur, :unknown, :middle, :unknown, :in_store(86)),
  (:tibia, :left, :head_and_middle, :adult, :known(184)),
  (:tibia, :left, :tail, :unknown, :in_store(163)),
  (:fibula, :left, :whole, :adult, :known(566)),
  (:metatarsal, :left, :whole, :adult, :known(308)),
]

// Any two of the shins could be a left and a right, but all three can't be.
const worn_shins: List<Row> = [
  (:tibia, :unknown, :whole, :adult, :in_store(702)),
  (:tibia, :unknown, :middle_and_tail, :unknown, :in_store(181)),
  (:tibia, :unknown, :head_and_middle, :unknown, :in_store(219)),
  (:sacrum, :midline, :whole, :adult, :known(590)),
]

fn Practice.rows(self) -> [Row] {
  match self {
    :bonebed => bonebed
    :broken_leg => broken_leg
    :worn_shins => worn_shins
  }
}

fn piece_from(row: Row, number: Int) -> Piece {
  (bone, side, portion, maturity, reading) = row
  measurement: Measurement = match reading {
    :known(millimeters) => :taken(millimeters)
    :in_store(_) => :not_yet
    :crushed => :impossible
  }

  Piece { number, bone, side, portion, maturity, measurement }
}

pub fn Practice.crate(self) -> Crate {
  var crate = Crate(@title, is_practice: true)
  for index, row in @rows() { _ = crate.add(piece_from(row, index + 1)) }
  crate
}

// The row that had this number when the crate was opened. There's none unless it's for practice.
fn given_row(crate: Crate, number: Int) -> Row? {
  practice = try Practice.all.first_where(it => crate.is_practice and it.title == crate.name)
  if 1 <= number <= practice.rows().size { practice.rows()[number - 1] } else { none }
}

// Whether replacing the crate would lose something that a person entered. That may be in a practice
// crate too, since a first visit opens on one.
pub fn has_own_work(crate: Crate) -> Bool {
  has_own_name = not crate.is_practice and not crate.name.is_empty()
  has_own_name
    or not crate.links.is_empty()
    or crate.pieces.any(piece => not is_as_given(crate, piece))
}

// Its number alone doesn't tell, since a removed piece's number can be used again.
fn is_as_given(crate: Crate, piece: Piece) -> Bool {
  given = piece_from(given_row(crate, piece.number) else return false, piece.number)
  if piece == given { return true }
  piece == Piece { ..given, measurement: :taken(reading(crate, given) else return false) }
}

// What the calipers would read, if this is one of the pieces that a practice crate began with.
pub fn reading(crate: Crate, piece: Piece) -> Millimeters? {
  row = try given_row(crate, piece.number)
  (bone, side, portion, maturity, :in_store(millimeters)) = row else return none
  described = (piece.bone, piece.side, piece.portion, piece.maturity)
  if described == (bone, side, portion, maturity) { millimeters } else { none }
}
