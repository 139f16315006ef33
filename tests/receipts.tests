// Receipts from Earth, and resending when none comes.

import ../device { Memory }
import ../downlink { Plan, Receipt, Span, Store }
import ./helpers {
  large_memory, large_plan, new_memory, page_size, range, sample, send_all, small_plan, span, start,
}

with Memory = new_memory()

// A store whose one observation, of 250 bytes, has been sent.
fn awaiting(plan: Plan = small_plan) -> Store {
  var store = Store.format(plan)
  _ = store.record(1, sample(0, 250))
  _ = send_all(edit store)
  store
}

test "only missing bytes are sent again, and confirmed pages are freed" {
  var store = awaiting()
  free = store.free_bytes()
  confirmed = [span(0, 0, 70), span(0, 90, 250)]
  expect store.receive(Receipt { number: 0, confirmed, missing: [span(0, 0, 250)] }) == :applied
  expect store.free_bytes() == free + 3 * page_size

  store = Store.open()
  expect send_all(edit store).map(frame => frame.span()) == [span(0, 70, 90)]
  expect store.receive(Receipt { number: 1, confirmed: [span(0, 70, 90)] }) == :applied
  expect store.status(0) is none and store.free_bytes() == free + 4 * page_size
  expect Store.open().record(1, "next") == 1
}

test "a repeated report of missing bytes doesn't send them a third time, even after a reset" {
  var store = awaiting()
  report = Receipt { number: 7, missing: [span(0, 10, 20)] }
  expect store.receive(report) == :applied
  expect send_all(edit store).size == 1
  store.flush()

  if each(false, true) { store = Store.open() }
  before = copy Memory.contents
  expect store.receive(report) == :repeated
  expect send_all(edit store) == [] and Memory.contents == before
}

test "a receipt may be overtaken, until its gap is forgotten" {
  var store = awaiting()
  for number in [u32(0), 2, 4, 0xffff_ffff] { expect store.receive(Receipt { number }) == :applied }
  expect store.receive(Receipt { number: 3 }) == :applied
  expect store.receive(Receipt { number: 1 }) == :repeated
}

// This is why the caller has to drop garbled receipts.
test "once garbled numbers outnumber the gaps, Earth has to skip past one of them" {
  var store = awaiting()
  expect store.receive(Receipt { number: 0 }) == :applied
  for number in [u32(1000), 2000, 3000] {
    expect store.receive(Receipt { number, confirmed: [span(9, 0, 1)] }) fails :no_such_observation(
      9
    )
  }

  confirmed = [span(0, 0, 250)]
  expect store.receive(Receipt { number: each(u32(1), 999), confirmed }) == :repeated
  expect store.receive(Receipt { number: 1001, confirmed }) == :applied
}

test "a garbled receipt is refused whole, and uses up its number" {
  var store = awaiting()
  good = span(0, 0, 10)
  huge = Span { id: 0, offset: 1 << 56, size: 1 << 56 }
  expect store.receive(Receipt {
    number: 0,
    confirmed: [good, span(1, 0, 1)],
  }) fails :no_such_observation(1)

  expect store.receive(Receipt {
    number: 1,
    confirmed: [good],
    missing: [span(0, 0, 251)],
  }) fails :beyond_end(0)

  expect store.receive(Receipt { number: 2, confirmed: [good, huge] }) fails :beyond_end(0)
  for number in [u32(0), 1, 2] {
    expect store.receive(Receipt { number, confirmed: [good] }) == :repeated
  }

  expect store.status(0)?.unconfirmed == [range(0, 250)]

  expect store.receive(Receipt { number: 3, confirmed: [good, span(0, 30, 30)] }) == :applied
  expect store.status(0)?.unconfirmed == [range(10, 250)]
}

test "a receipt that was refused for an unknown id can't confirm it once it's recorded" {
  var store = awaiting(Plan { ..small_plan, journal_pages: each(u32(0), 8) })
  early = Receipt { number: 0, confirmed: [span(1, 0, 100)] }
  expect store.receive(early) fails :no_such_observation(1)

  if each(false, true) { store = Store.open() }
  expect store.record(1, sample(1, 100)) == 1
  expect store.receive(early) == :repeated
  expect store.status(1)?.due == [range(0, 100)]
}

test "a receipt that ran past an observation's end isn't believed once that has gone" {
  var store = awaiting()
  _ = store.record(1, sample(1, 100))
  garbled = Receipt { number: 0, confirmed: [span(0, 0, 251), span(1, 0, 100)] }
  expect store.receive(garbled) fails :beyond_end(0)
  expect store.receive(Receipt { number: 1, confirmed: [span(0, 0, 250)] }) == :applied

  if each(false, true) { store = Store.open() }
  expect store.receive(garbled) == :repeated
  expect store.status(1)?.due == [range(0, 100)]
}

test "when ranges run out, bytes stay unconfirmed, and the outcome says so" {
  var store = awaiting(Plan { ..small_plan, max_splits: 1 })
  confirmed = [span(0, 10, 20), span(0, 30, 40), span(0, 240, 250)]
  expect store.receive(Receipt { number: 0, confirmed }) == :partly_applied(1)
  expect Store.open().status(0)?.unconfirmed == [range(0, 10), range(20, 240)]

  expect store.receive(Receipt { number: 1, confirmed: [span(0, 0, 250)] }) == :applied
  expect store.ids() == []
}

test "when ranges run out, a report is followed only if no other bytes come due with it" {
  var store = awaiting(Plan { ..small_plan, max_splits: 1 })
  confirmed = [span(0, 10, 20)]
  missing = [span(0, 0, 10), span(0, 20, 30), span(0, 30, 40), span(0, 50, 60)]
  expect store.receive(Receipt { number: 0, confirmed, missing }) == :applied

  if each(false, true) { store = Store.open() }
  expect store.status(0)?.due == [range(0, 10), range(20, 40)]
}

test "a confirmation that's skipped still overrules a report of the same bytes" {
  var store = awaiting(Plan { ..small_plan, max_splits: 0 })
  _ = store.record(1, sample(1, 10))
  _ = store.receive(Receipt { number: 0, confirmed: [span(1, 0, 10)] })
  missing = [span(0, 0, 200), Span { id: 1, offset: 1 << 56, size: 1 << 56 }]
  expect store.receive(Receipt { number: 1, confirmed: [span(0, 10, 200)], missing })
    == :partly_applied(1)

  if each(false, true) { store = Store.open() }
  expect store.status(0)?.due == [range(0, 10)]
}

test "a receipt that's larger than the whole journal is saved" {
  var store = awaiting()
  confirmed = List.filled_by(200, i => span(0, i, i + 1))
  expect store.receive(Receipt { number: 0, confirmed }) == :applied
  expect Store.open().status(0)?.unconfirmed == [range(200, 250)]
}

test "bytes that Earth never answers for are sent again, once they're overdue" {
  var store = awaiting()
  _ = store.record(1, sample(1, 10))
  _ = send_all(edit store, now: start + 1h)
  _ = store.receive(Receipt { number: 0, confirmed: [span(0, 0, 200)] })

  store = Store.open()
  expect store.resend_unanswered(start - 1us) == 0
  expect store.resend_unanswered(start) == 1
  expect store.resend_unanswered(start) == 0

  store = Store.open()
  expect send_all(edit store).map(frame => frame.span()) == [span(0, 200, 250)]
}

test "a time that's far ahead holds up resending, until the observation is sent again"
    with Memory = large_memory() {
  var store = Store.format(large_plan)
  _ = store.record(1, sample(0, 4096))
  _ = send_all(edit store, 1024, start + 1000h)
  store.flush()
  store = Store.open()
  expect store.resend_unanswered(start + 999h) == 0

  _ = store.receive(Receipt { number: 0, missing: [span(0, 0, 1024)] })
  expect send_all(edit store, 1024, start + 20h).map(frame => frame.span()) == [span(0, 0, 1024)]
  read = Memory.bytes_read
  expect store.resend_unanswered(start + 20h) == 1
  expect Memory.bytes_read == read
  expect store.status(0)?.due == [range(0, 4096)]
}

test "a reset keeps all of a long report of missing bytes" with Memory = large_memory() {
  var store = Store.format(large_plan)
  _ = store.record(1, sample(0, 1000))
  _ = send_all(edit store)
  missing = List.filled_by(300, n => span(0, 2 * n, 2 * n + 1))
  expect store.receive(Receipt { number: 0, missing }) == :applied
  expect Store.open().status(0)?.due == List.filled_by(300, n => range(2 * n, 2 * n + 1))
}

test "a reset keeps all of a long list of overdue observations" with Memory = large_memory() {
  var store = Store.format(large_plan)
  for id in 0..300 { _ = store.record(1, sample(id, 10)) }
  _ = send_all(edit store)
  expect store.resend_unanswered(start) == 300

  store = Store.open()
  expect send_all(edit store).map(frame => frame.span())
    == List.filled_by(300, id => span(id, 0, 10))
}
