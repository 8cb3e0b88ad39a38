// Finds which of last month's rows each pasted line repeats.
import time { Date }
import ./keys
import ./line { Amount, Kind, Line }

// The known row that each line repeats, one for one, by the line's position.
pub fn find(lines: [Line], known: [Line]) -> Map<Int, Line> {
  var groups = by_likeness(lines, known), repeated = Map<Int, Line>()
  for _, edit group in groups {
    group.pasted.sort_by(at => undated_first(lines[at]))
    for closeness in Closeness.all {
      if group.pasted.is_empty() or group.known.is_empty() { break }
      group.match_by(closeness, lines, edit repeated)
    }
  }

  repeated
}

// A line can only repeat a row that's the same in all of these.
data Likeness {
  reference: Text,
  kind: Kind,
  booked: Date,
  currency: Text,
  amount: Amount,
  yen: Int,
}

fn likeness(line: Line) -> Likeness {
  Likeness {
    reference: keys.bare_reference(line.reference),
    kind: line.kind,
    booked: line.booked,
    currency: line.currency,
    amount: line.amount(),
    yen: line.yen(),
  }
}

// The known rows that have one likeness, and the positions of the pasted lines that have it. Each
// leaves the group once it's matched.
data Group { known: List<Line> = [], pasted: List<Int> = [] }

fn by_likeness(lines: [Line], known: [Line]) -> Map<Likeness, Group> {
  var groups = Map<Likeness, Group>()
  for row in known {
    groups.get_or_insert(likeness(row), Group {}).known.push(row)
  }

  for at, line in lines {
    if edit groups.get(likeness(line)) is some(group) { group.pasted.push(at) }
  }

  groups
}

// What else two rows that are alike may have in common. The closest are matched first, since a row
// that's only like a known one may be new, or may have another's voyage.
table Closeness    | shipped: Bool | arrived: Bool | other_cells: Bool {
  identical        | true          | true          | true
  but_for_arrival  | true          | false         | true
  same_voyage      | true          | true          | false
  same_shipment    | true          | false         | false
  but_for_shipment | false         | true          | true
  but_for_voyage   | false         | false         | true
  same_arrival     | false         | true          | false
  only_alike       | false         | false         | false
}

type InCommon = (Date?, Date?, Line?)

fn Closeness.of(self, line: Line) -> InCommon {
  (
    if @shipped { line.shipped } else { none },
    if @arrived { line.arrived } else { none },
    if @other_cells {
      Line { ..line, number: 0, origin: :this_month, shipped: none, arrived: none }
    } else {
      none
    },
  )
}

// Gives each pasted line in turn the first known row that's this close to it.
fn Group.match_by(edit self, closeness: Closeness, lines: [Line], edit repeated: Map<Int, Line>) {
  // Each list is backwards, so that `pop` takes its first.
  var free = Map<InCommon, List<Line>>()
  for row in @known.sorted_by(undated_first).reversed() {
    free.get_or_insert(closeness.of(row), []).push(row)
  }

  for at in @pasted {
    if edit free.get(closeness.of(lines[at])) is some(rows) and rows.pop() is some(row) {
      repeated[at] = row
    }
  }

  @pasted.retain(at => not repeated.has(at))
  @known = free.values().flat_map(rows => rows)
}

// Rows that are equally close go by shipment and then by arrival. A missing date comes first, so a
// row that lacks one is the first to be given one. In lots.stet it comes last.
fn undated_first(line: Line) -> (Bool, Date, Bool, Date) {
  (
    line.shipped is not none,
    line.shipped else line.booked,
    line.arrived is not none,
    line.arrived else line.booked,
  )
}
