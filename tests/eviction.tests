// What a full store gives up, and the log of those losses.

import ../device { Memory }
import ../downlink { Loss, Plan, Receipt, Store }
import ../simulated { SimulatedMemory, Tear }
import ./helpers {
  add, fill, full_store, lost_ids, new_memory, page_size, range, send_all, small_plan, span,
}

with Memory = new_memory()

test "the lowest priority goes first, and the newest among equals" {
  var store = full_store(small_plan, [(2, 1, none), (1, 1, none), (1, 1, none), (3, 1, none)])
  _ = add(edit store, 9, 3)
  expect lost_ids(store) == [2, 1, 0]
}

test "nothing is evicted for an equal priority, or if it wouldn't make room" {
  var store = full_store(small_plan, [(1, 1, none), (5, 2, none)])
  expect add(edit store, 1, 1) fails :full
  expect add(edit store, 5, 2) fails :full
  expect lost_ids(store) == [] and store.ids()[..2] == [0, 1]
}

test "a small observation is spared if a larger one has to go anyway" {
  var store = full_store(small_plan, [(1, 1, none), (2, 3, none)])
  _ = add(edit store, 9, 3)
  expect lost_ids(store) == [1]
}

test "a loss has just the unconfirmed bytes, and a late receipt leaves it alone" {
  var store = full_store(small_plan, [(1, 2, none)])
  _ = store.receive(Receipt { number: 0, confirmed: [span(0, 10, 20)] })
  winner = add(edit store, 2, 1)
  expect store.receive(Receipt { number: 1, confirmed: [span(0, 0, 128)] }) == :applied

  expect Store.open().losses() == [
    Loss {
      number: 0,
      id: 0,
      priority: 1,
      size: 128,
      lost: [range(0, 10), range(20, 128)],
      displaced_by: winner,
      displaced_by_priority: 2,
    },
  ]
}

test "confirmed pages are reused before anything is evicted" {
  var store = full_store(small_plan, [(1, 3, none)])
  _ = store.receive(Receipt { number: 0, confirmed: [span(0, 64, 128)] })
  _ = add(edit store, 9, 1)
  expect lost_ids(store) == []
  expect send_all(edit store).last_items(2).map(frame => frame.span())
    == [span(0, 0, 64), span(0, 128, 192)]
}

test "eviction waits for room in the loss log" {
  var store =
    full_store(Plan { ..small_plan, max_losses: 2 }, [(1, 1, none), (1, 1, none), (1, 1, none)])
  _ = add(edit store, 9, 2)
  expect add(edit store, 9, 1) fails :loss_log_full
  expect store.acknowledge_losses(2) fails :no_such_loss(2)

  store.acknowledge_losses(0)
  _ = add(edit store, 9, 1)
  store.acknowledge_losses(0)
  expect Store.open().losses().map(loss => (loss.number, loss.id)) == [(1, 1), (2, 0)]
}

fn store_of_single_pages(plan: Plan) -> Store {
  var store = Store.format(plan)
  fill(edit store, priority: 0, size: 1)
  store
}

const plan_for_32_mib = Plan { largest_observation: 32 << 20 }

test "the default loss log has room for all that a large observation evicts"
    with Memory = SimulatedMemory.new(4096, 32_768) {
  set_time_limit(120s)
  var store = store_of_single_pages(plan_for_32_mib)
  _ = store.record(255, List.filled(20 << 20, u8(0)))
  expect store.losses().size == 5120

  store.acknowledge_losses(5119)
  store = Store.open()
  _ = store.record(255, List.filled(32 << 20, u8(0)))
  expect Store.open().losses().size == 8192
}

test "by default, an empty loss log never turns away the largest observation" {
  set_time_limit(120s)

  // The last page may be full, or have just one byte.
  (pages, bytes_a_page) = (each(1, 4096, 4097, 6000), each(page_size, 1000))
  size = (pages - 1) * bytes_a_page + each(1, bytes_a_page)
  with Memory = SimulatedMemory.new(u32(bytes_a_page), u32(6000 + 8 * pages)) {
    var store = store_of_single_pages(Plan { largest_observation: u32(size) })
    _ = store.record(255, List.filled(size, u8(0)))
    expect Store.open().losses().size == pages
  }
}

test "a plan that gives its own size for the loss log keeps it"
    with Memory = SimulatedMemory.new(4096, 32_768) {
  set_time_limit(120s)
  var store = store_of_single_pages(Plan { ..plan_for_32_mib, max_losses: 4096 })
  expect store.record(255, List.filled(20 << 20, u8(0))) fails :loss_log_full
  expect Store.open().record(255, List.filled(20 << 20, u8(0))) fails :loss_log_full
}

test "a loss's ranges count toward max_splits until it's acknowledged" {
  plan = Plan { ..small_plan, max_splits: 2, journal_pages: each(u32(0), 8) }
  var store = full_store(plan, [(1, 1, none)])
  is_reset = each(false, true)
  confirmed = [span(0, 10, 20), span(0, 30, 40)]
  expect store.receive(Receipt { number: 0, confirmed }) == :applied
  winner = add(edit store, 2, 1)

  if is_reset { store = Store.open() }
  expect store.receive(Receipt { number: 1, confirmed: [span(winner, 1, 2)] }) == :partly_applied(1)

  store.acknowledge_losses(0)
  if is_reset { store = Store.open() }
  three = [span(winner, 1, 2), span(winner, 3, 4), span(winner, 5, 6)]
  expect store.receive(Receipt { number: 2, confirmed: three }) == :partly_applied(1)
  expect store.status(winner)?.unconfirmed == [range(0, 1), range(2, 3), range(4, 64)]
}

test "a reset can't evict for an observation that then isn't stored" {
  var store =
    full_store(Plan { ..small_plan, journal_pages: each(u32(0), 8) }, [(1, 2, none), (1, 2, none)])
  before = store.ids()
  Memory.cut_power_after(each(0..4), each(Tear.untouched, :finished, :mixed(1), :mixed(2)))
  _ = add(edit store, 9, 4) catch :memory_failed {}
  Memory.restore_power()

  store = Store.open()
  expect (store.ids(), lost_ids(store)) == (before, [])
    or (store.ids(), lost_ids(store)) == (before[2..] + [before.size], [1, 0])
  expect send_all(edit store).size == store.ids().size
}

test "a revised priority decides what's evicted" {
  var store = full_store(small_plan, [(1, 1, none), (8, 1, none)])
  store.set_priority(0, 9)
  store.set_priority(1, 0)
  if each(false, true) { store = Store.open() }
  _ = add(edit store, 1, 1)
  expect lost_ids(store) == [1]
  expect store.set_priority(1, 9) fails :no_such_observation(1)
}
