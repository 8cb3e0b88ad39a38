// Says whose the goods were at the close, by the agreed terms.
import time { Date }
import ./line { Line, Ownership, outward }

// The lines' own terms come before the companies' `usual` ones. It's none if they contradict.
pub fn agreed_ownership(lines: [Line], usual: Ownership) -> Ownership? {
  stated = outward(lines).filter_map(line => line.ownership)
  first = stated.first() else return usual
  if stated.all(other => other == first) { first } else { none }
}

// Whether the goods had changed hands at the close. It's none if the lines don't settle that.
pub fn has_changed_hands(lines: [Line], closing: Date, usual: Ownership) -> Bool? {
  ownership = try agreed_ownership(lines, usual)
  days = outward(lines)
    .filter_map(line => if ownership == :on_shipment { line.shipped } else { line.arrived })
  if days.is_empty() { return none }
  if days.all(day => day <= closing) { return true }
  if days.all(day => day > closing) { false } else { none }
}
