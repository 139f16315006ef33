// Applies a receipt to the catalog, whether it has just come from Earth or is being replayed.

import ./catalog { Catalog, adds_and_revises_none }
import ./observation { Id }
import ./ranges { RangeSet }
import ./receipt { Outcome, Receipt, Span }
import ./refusal { Refusal }

pub type Source = earth | journal

// `followed` has the reports of missing bytes that were acted on, which are the ones to save.
pub data Applied { outcome: Outcome, followed: List<Span> = [] }

pub fn receive(edit catalog: Catalog, taken: Receipt, source: Source) -> Applied {
  // A receipt is remembered even if it's refused, and once it is, it changes nothing.
  claim catalog.receipts.holds(taken.number)
  claim if fails { catalog.differs_only_in_receipts(old catalog) }
  claim if (old catalog.receipts).holds(taken.number) {
    succeeds and result.outcome == :repeated and identical(catalog, old catalog)
  }

  // Bytes that it doesn't confirm stay unconfirmed.
  claim every id: Id, n: Int {
    if (old catalog).is_unconfirmed(id, n) and not taken.confirms(id, n) {
      catalog.is_unconfirmed(id, n)
    }
  }

  // A new one is never taken for a repeat, and `:applied` means that all it confirms is confirmed.
  claim if succeeds and result.outcome == :repeated { (old catalog.receipts).holds(taken.number) }
  claim if succeeds and result.outcome == :applied {
    every id: Id, n: Int {
      if taken.confirms(id, n) { not catalog.is_unconfirmed(id, n) }
    }
  }

  // It uses up no other number until the gaps run out.
  claim if (old catalog.receipts).gap_count() < catalog.bounds.plan.max_receipt_gaps {
    every n: Int {
      if catalog.receipts.holds(n) { n == taken.number or (old catalog.receipts).holds(n) }
    }
  }

  claim adds_and_revises_none(old catalog, catalog)

  if not catalog.note_receipt(taken.number) { return Applied { outcome: :repeated } }

  // A receipt for bytes that never existed is garbled, so none of it is believed. Its number has to
  // be used up first, or a repeat could pass these checks when other observations are held.
  for span in taken.confirmed { check_span(catalog, span) }
  for span in taken.missing { check_span(catalog, span) }

  var skipped: Size = 0
  for at, span in taken.confirmed {
    invariant if skipped == 0 {
      every id: Id, n: Int {
        if catalog.is_unconfirmed(id, n) {
          every done in taken.confirmed[..at] { not done.covers(id, n) }
        }
      }
    }

    if not catalog.confirm(span) { skipped += 1 }
  }

  outcome = if skipped == 0 { Outcome.applied } else { :partly_applied(skipped) }
  Applied { outcome, followed: follow_reports(edit catalog, taken, outcome, source) }
}

// An observation that has gone is no mistake, since receipts are hours behind.
fn check_span(catalog: Catalog, span: Span) {
  if span.id >= catalog.next_id { fail Refusal.no_such_observation(span.id) }
  if catalog.observations.get(span.id) is some(held) and span.offset + span.size > held.size {
    fail Refusal.beyond_end(span.id)
  }
}

// Makes due the bytes that a receipt reports missing, and returns the reports that it followed.
//
// With no splits left, a report is passed over if other bytes would come due with it. Earth may ask
// for a bad page in every receipt, and those others would then be sent for ever.
fn follow_reports(
  edit catalog: Catalog,
  taken: Receipt,
  outcome: Outcome,
  source: Source,
) -> List<Span> {
  claim every id: Id, n: Int {
    catalog.is_unconfirmed(id, n) == (old catalog).is_unconfirmed(id, n)
  }

  claim adds_and_revises_none(old catalog, catalog)

  // This is only here for old journals. An earlier version followed and saved every report as it
  // stood, widening it if it had to, and the entries after it only replay if this does the same.
  // A report that this version saves has nothing to leave out or widen, so it replays either way.
  follows_all = source == :journal

  reports = if follows_all or outcome == :applied {
    taken.missing
  } else {
    missing_alone(catalog, taken)
  }

  var followed = List<Span>()
  for span in reports {
    if catalog.requeue(span, may_widen: follows_all) { followed.push(span) }
  }

  followed
}

// Bytes that are in both of a receipt's lists aren't missing, even if their confirmation was
// skipped.
fn missing_alone(catalog: Catalog, taken: Receipt) -> List<Span> {
  confirmed = held_bytes_in(catalog, taken.confirmed)
  var spans = List<Span>()
  for id, missing in held_bytes_in(catalog, taken.missing) {
    for bytes in missing.without(confirmed.get(id) else RangeSet.new()) {
      spans.push(Span { id, offset: bytes.start, size: bytes.size() })
    }
  }

  spans
}

fn held_bytes_in(catalog: Catalog, spans: [Span]) -> Map<Id, RangeSet> {
  var found = Map<Id, RangeSet>()
  for span in spans.sorted_by(each => each.offset) {  // A set is quickest to build in order.
    if catalog.observations.has(span.id) and span.range() is some(bytes) {
      found.get_or_insert(span.id, RangeSet.new()).add(bytes)
    }
  }

  found
}
