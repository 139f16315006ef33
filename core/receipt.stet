import ./observation { Id }
import ./ranges { Range }

// Some bytes of an observation.
pub data Span { id: Id, offset: Size, size: Size }

// Earth gives each receipt the next number, and repeats a receipt under the same one. Receipts may
// arrive in any order, or never. Bytes that are in both lists count as confirmed.
pub data Receipt { number: u32, confirmed: List<Span> = [], missing: List<Span> = [] }

pub type Outcome =
  | applied
  // A receipt with this number was seen before, so nothing changed.
  | repeated
  // This many confirmed spans were left unconfirmed, as the plan's `max_splits` was reached. They
  // can be confirmed by a later receipt.
  | partly_applied(Size)

// Returns none if the span is empty.
pub fn Span.range(self) -> Range? {
  if @size == 0 { none } else { Range { start: @offset, end: @offset + @size } }
}

pub spec fn Span.covers(self, id: Id, n: Int) -> Bool {
  @id == id and @offset <= n < @offset + @size
}

pub spec fn Receipt.confirms(self, id: Id, n: Int) -> Bool {
  any span in @confirmed { span.covers(id, n) }
}
