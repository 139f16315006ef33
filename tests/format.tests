import crc
import ../device { Memory }
import ../downlink { Receipt, Store }
import ./helpers { new_memory, sample, send_all, small_plan, span, start }

// If this fails, stores that are already in flight may no longer open. A change to the format needs
// a new version in the label, and a way to read the old one.
test "the saved format hasn't changed" with Memory = new_memory() {
  var store = Store.format(small_plan)
  for id in 0..5 { _ = store.record(u8(id), sample(id, 200)) }
  _ = send_all(edit store, now: start + 1h)
  _ = store.receive(Receipt { number: 5, confirmed: [span(4, 9, 140)], missing: [span(3, 1, 2)] })
  store.set_priority(4, 0)
  _ = store.resend_unanswered(start + 1h)
  store.acknowledge_losses(0)

  expect crc.crc32c(0, Memory.contents) == 680432790
}
