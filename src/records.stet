// The rows that record where the steel came from and where it went.
import json { Json }
import unicode

// Kilograms, exact to the gram.
pub type Kg = Decimal(3)
pub type Weight = Kg where 0 < it <= 1_000_000, "must be 0.001 to 1000000 kg"

pub type Label = Text where it.size <= 200
pub type Line = Text where not it.is_blank() and it.size <= 200, "must have 1 to 200 bytes of text"

// A customer, an order, or a certificate's number or issuer, as it's compared. `unicode.trim` would
// leave the characters of no width, which count as blank too.
pub fn trimmed(typed: Str) -> Str { unicode.trim_where(typed, char => "{char}".is_blank()) }

// A heat number as someone typed it. A space or a letter from another alphabet is refused, since it
// would hide a plate from a search for what looks like the same number.
pub type TypedHeat = Text
  where 1 <= it.size <= 40 and it.bytes.all(byte => '!' <= byte <= '~'),
    "must be 1 to 40 ASCII characters, with no spaces"

// A heat number as it's stored and compared.
pub type Heat = Text where it == it.upper_ascii()

pub fn heat_of(typed: TypedHeat) -> Heat { typed.upper_ascii() }

// Who made an entry, and when.
pub data Stamp { user_id: Text, name: Text, at: Moment }

// An entry that undoes or amends another, which is kept beside it.
pub data Correction { reason: Line, made: Stamp }

pub data FormerHeat { heat: Heat, corrected: Correction }
pub data FormerLabel { label: Label, corrected: Correction }

// What all of a plate's pieces share. The plate itself is also a Piece, under the same id.
pub data Plate {
  heat: Heat,
  weight: Weight,
  registered: Stamp,
  former_heats: List<FormerHeat> = [],
  voided: Correction? = none,
}

// What a plate adds to the steel that the shop has received.
pub fn Plate.grams(self) -> Int {
  if @voided is none { @weight.units } else { 0 }
}

pub spec fn Plate.has_had(self, heat: Text) -> Bool {
  @heat == heat or any former in @former_heats { former.heat == heat }
}

pub type Kind = plate | part | remnant | scrap

// `cut` has the id of the cut that used the piece up, and `shipped` that of its shipment. A voided
// piece was entered by mistake.
pub type Status = uncut | cut(Text) | voided | shipped(Text)

// A piece names its plate and holds no copy of the plate's details, so it can't fall behind them.
pub data Piece {
  plate_id: Text,
  made_by: Text? = none,  // the id of a cut, which only the plate itself lacks
  kind: Kind,
  weight: Weight,
  label: Label,
  status: Status = :uncut,
}

// What a piece adds to the total of one cut, and to the steel that's intact, whether it's here or
// was shipped.
pub fn Piece.grams_from(self, cut_id: Str) -> Int {
  if @made_by == cut_id { @weight.units } else { 0 }
}

pub fn Piece.intact_grams(self) -> Int {
  if @status is :uncut | :shipped(_) { @weight.units } else { 0 }
}

pub spec fn Piece.intact_grams_of(self, plate_id: Text) -> Int {
  if @plate_id == plate_id and @status is :uncut | :shipped(_) { @weight.units } else { 0 }
}

// `weight` is the parent's.
pub data Cut { parent_id: Text, weight: Weight, recorded: Stamp, voided: Correction? = none }

// A line of a certificate as it's printed, such as "yield" and "372 MPa".
pub data TestResult is Json { name: Line, value: Line }
pub type TestResults = List<TestResult> where 1 <= it.size <= 100

pub data Certificate {
  heat: Heat,
  number: Line,
  issuer: Line,
  results: TestResults,
  attached: Stamp,
  withdrawn: Correction? = none,
}

// What the copies of one certificate share: its heat, number and issuer.
pub fn Certificate.paper(self) -> (Text, Text, Text) { (@heat, trimmed(@number), trimmed(@issuer)) }

// What a customer was told of one plate. A certificate is never rewritten, so its id is enough.
pub data ShippedPlate { plate_id: Text, heat: Heat, certificate_ids: List<Text> }

pub data Shipment {
  customer: Line,
  order: Line,
  piece_ids: List<Text>,       // in the order sent
  plates: List<ShippedPlate>,  // in the order of their first pieces
  weight: Kg,
  shipped: Stamp,
  voided: Correction? = none,

  // By piece. It has only some of the labels, so read it through shipped_labels.stet.
  corrected_labels: Map<Text, Label> = Map(),
}
