import system { FakeLog, FakeStdout }

test "the probe has to evict, survives its resets, and ends up empty" {
  var stdout = FakeStdout.new()
  code = with Console = edit stdout, Log = FakeLog.new() { main() }
  expect code == 0

  output = stdout.out.utf8_lossy()
  expect output.trim().lines().last()?.words().list()
      is some([hour, _, _, evicted, _, held, resets, pages])
    and hour == "168"
    and evicted != "0"
    and held == "0"
    and resets != "0"
    and pages == "0/0/0"
}

test "a pass gives each instrument its part, and the rest to the most valuable"
    with Memory = SimulatedMemory.new(4096, 512) {
  var store = new_store()
  for sensor in Sensor.all {
    for _ in 0..2 {
      _ = store.record(sensor.priority, List.filled(sensor.size, u8(0)), sensor.number)
    }
  }

  sent = send_pass(edit store, Moment.epoch())
  expect Sensor.all.map(sensor => sent.count(frame => frame.instrument == sensor.number))
    == [12, 12, 16]
}

test "a frame that can't be read uses up none of the pass"
    with Memory = SimulatedMemory.new(4096, 512) {
  var store = new_store()
  _ = store.record(1, List.filled(60_000, u8(0)), each(none, some(Sensor.camera.number)))
  Memory.read.answer_next(:failed)
  expect send_pass(edit store, Moment.epoch()).size == 40
}
