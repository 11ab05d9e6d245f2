// Small, round-numbered samples, for tests whose answers are worked out by hand.
import ./town { District, Street, Truck }
import ./trays { Label }

pub fn label(
  pieces: Size,
  street: Street = 0,
  truck: Truck = :last,
  district: District = :harbor,
) -> Label {
  Label { code: "01-{pieces}", route: 1, district, street, truck, pieces }
}
