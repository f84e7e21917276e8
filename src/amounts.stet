// Amounts of money and numbers of pieces, with their limits, and how money may be typed in.
import json { RawJson }

pub type Euros = Decimal(2)

// Generous limits on one movement, which keep every total far from overflow.
pub type Quantity = Int where 1 <= it <= 1_000_000
pub type Cost = Euros where 0 <= it <= 100_000_000

// A count may find an empty shelf, or what many receipts have brought.
pub type Pieces = Int where 0 <= it <= 1_000_000_000

// In Germany, 12.500 is twelve and a half thousand. A plain Cost would read it as 12.50, so this
// also looks at how the amount is written.
pub data EnteredCost { value: Cost }

pub EnteredCost is StandIn {
  As = RawJson
  rejection = "must be a number from 0 to 100000000, with at most 2 digits after the point"

  fn stand_in(self) -> RawJson { json.encode_raw(@value) }

  fn from_stand_in(take written: RawJson) -> EnteredCost? {
    unquoted: Text = json.try_decode<Text>(written.text()) else written.text()
    if digits_after_point(unquoted) > 2 { return none }
    EnteredCost { value: try json.try_decode<Cost>(written.text()) }
  }
}

const digits = ascii_set("0123456789")

fn digits_after_point(number: Str) -> Int {
  fraction = number.cut('.').1 else return 0
  fraction.skip(0, digits)
}
