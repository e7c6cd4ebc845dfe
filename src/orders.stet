// Every order line that has been imported, each held once.
import bytes { Bytes }
import time { Date }
import ./padding { without_padding }

pub type Money = Decimal(4)
pub type Price = Money where 0 <= it <= 1_000_000_000, "must be from 0 to 1,000,000,000"
pub type Quantity = Int where -1_000_000 <= it <= 1_000_000

// What makes a line the same line in another export.
pub data LineId { order: Text, line: Text }

pub fn LineId.of(order: Str, line: Str) -> LineId {
  LineId { order: without_padding(order), line: without_padding(line) }
}

pub data Line {
  date: Date,
  salon: Text,
  sku: Text,
  quantity: Quantity,  // The number of packs, which is negative for a return.
  price: Price,        // The price of one pack.
}

pub type Orders { pub readonly lines: Map<LineId, Line> = Map() }

pub Orders is Bytes {
  version = 2

  // If a line was stored both with its zeros and without, the later one is kept.
  fn upgrade(take old: OrdersV1) -> Orders {
    is_padded = old.lines.any((id, _) => id != LineId.of(id.order, id.line))
    if not is_padded { return Orders { lines: old.lines } }
    Orders {
      lines: Map.of_pairs(old.lines.map((id, line) => (LineId.of(id.order, id.line), line))),
    }
  }
}

// This kept the zeros before a number that was too long for an Int.
data OrdersV1 { lines: Map<LineId, Line> = Map() }

pub OrdersV1 is Bytes

pub type Absorbed = added | already_known | amended

// An earlier export gave this line other details.
pub data Changed { id: LineId }

Changed is Shown {
  fn text(self) -> LogLine {
    "order {@id.order} line {@id.line} differs from an earlier export. If the new one is right, use --amend"
  }
}

pub fn Orders.new() -> Orders { Orders {} }

pub fn Orders.absorb(edit self, id: LineId, line: Line, may_amend: Bool) -> Absorbed {
  spec known = (old @lines).get(id)
  claim fails == (known is some(earlier) and earlier != line and not may_amend)

  // A line is stored once, and seeing it again changes nothing.
  claim if succeeds { @lines.get(id) == line }
  claim @lines.size == old @lines.size + if known is none { 1 } else { 0 }
  claim if fails or known == line { identical(self, old self) }
  claim every other: LineId { other == id or @lines.get(other) == (old @lines).get(other) }

  earlier = @lines.get(id) else {
    @lines[id] = line
    return :added
  }

  if earlier == line { return :already_known }
  if not may_amend { fail Changed { id } }
  @lines[id] = line
  :amended
}
