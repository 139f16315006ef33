// What the store does when the memory fails a read or a write.

import ../device { Memory }
import ../downlink { Plan, Receipt, Store }
import ../simulated { Tear }
import ./helpers { new_memory, range, sample, send, small_plan, span, start }

with Memory = new_memory()

// Fails one read, and passes everything else on.
type Flaky { reads_left: Int }

Flaky is Memory {
  forward geometry, write

  fn read(edit self, address: Size, edit bytes: [u8]) -> Memory.read {
    @reads_left -= 1
    if @reads_left == -1 { :failed } else { Memory.read(address, edit bytes) }
  }
}

test "open fails if any one of its reads does" {
  // The last change is in the journal, or is a checkpoint, or has one before it.
  var store = Store.format(Plan { ..small_plan, journal_pages: 2 })
  for id in 0..each(1..=4) { _ = store.record(1, sample(id, 10)) }

  for reads in 0..100 {
    var flaky = Flaky { reads_left: reads }
    opened = with Memory = edit flaky {
      some(Store.open().ids()) catch :memory_failed { none }
    }

    if flaky.reads_left >= 0 {
      expect opened == store.ids()
      return
    }

    expect opened is none
  }

  panic("open makes fewer reads than that")
}

type Call =
  | record
  | flush
  | next_frame
  | receive
  | refuse
  | resend
  | set_priority
  | acknowledge
  | next_frame_of
  | set_priority_of
  | set_limit

const calls_by_instrument = [Call.next_frame_of, :set_priority_of, :set_limit]

fn make(call: Call, edit store: Store) {
  match call {
    :record => { _ = store.record(9, "new") }
    :flush => store.flush()
    :next_frame => { _ = send(edit store, 10) }
    :receive => {
      _ = store.receive(Receipt { number: 0, confirmed: [span(1, 0, 5)] })
    }
    :refuse => {
      _ = store.receive(Receipt { number: 1, confirmed: [span(999, 0, 5)] })
    }
    :resend => { _ = store.resend_unanswered(start) }
    :set_priority => store.set_priority(1, 7)
    :acknowledge => store.acknowledge_losses(0)
    :next_frame_of => { _ = send(edit store, 10, only: 0) }
    :set_priority_of => { _ = store.set_priority_of(0, 7) }
    :set_limit => store.set_limit(0, 7)
  }
}

// A store in which each Call has something to save. It has a loss, and a frame that's unsaved.
fn busy_store(plan: Plan) -> Store {
  var store = Store.format(plan)
  _ = store.record(0, sample(0, 10))
  _ = store.record(3, sample(1, 10))
  instrument = if plan.has_instruments() { some(u8(0)) } else { none }
  var id = 1
  while store.losses().is_empty() { id = store.record(2, sample(id + 1, 10), instrument) }
  _ = send(edit store, 10)
  store
}

test "after any change fails to be saved, every call fails and writes nothing" {
  failing = each(Call.all)
  instruments = if calls_by_instrument.has(failing) { u8(1) } else { 0 }
  var store = busy_store(Plan { ..small_plan, journal_pages: each(u32(0), 8), instruments })

  // An observation's own bytes are written before the change is.
  Memory.cut_power_after(if failing == :record { 1 } else { 0 }, each(Tear.untouched, :finished))
  expect make(failing, edit store) fails :memory_failed
  Memory.restore_power()

  before = Memory.pages_written
  for call in Call.all { expect make(call, edit store) fails :needs_reopening }
  expect store.losses() fails :needs_reopening
  expect store.status(1) fails :needs_reopening
  expect store.usage(0) fails :needs_reopening
  expect store.ids() fails :needs_reopening
  expect store.free_bytes() fails :needs_reopening
  expect Memory.pages_written == before
}

test "after a failed save, nothing works until the store is opened again" {
  var store = Store.format(small_plan)
  Memory.cut_power_after(1, :untouched)
  expect store.record(1, sample(0, 10)) fails :memory_failed

  Memory.restore_power()
  expect store.record(1, sample(0, 10)) fails :needs_reopening
  expect store.status(0) fails :needs_reopening
  expect send(edit store, 10) fails :needs_reopening
  expect Store.open().ids() == []
}

test "a bad page holds nothing else up" {
  var store = Store.format(small_plan)
  Memory.write.answer_next(:failed)
  for id in 0..2 { expect store.record(1, sample(id, 10)) == id }

  Memory.read.answer_next(:failed)
  expect send(edit store, 10) fails :unreadable(0)
  expect send(edit store, 10)?.id == 1
  expect store.status(0)?.unconfirmed == [range(0, 10)]
}
