with Memory = SimulatedMemory.new(4, 4)

fn contents() -> List<u8> {
  var bytes = List.filled(16, u8(0))
  expect Memory.read(0, edit bytes) == :done
  bytes
}

test "a write replaces whole pages" {
  expect Memory.write(0, "abcdefghijklmnop") == :done
  expect Memory.write(1, "12345") == :done
  expect contents() == concat(["abcd12345", [0xff, 0xff, 0xff], "mnop"])
}

test "a power cut fails every call until it ends, and harms no other page" (tear: Tear) {
  Memory.cut_power_after(1, tear)
  expect Memory.write(0, "abcdefghijklmnop") == :done
  expect Memory.write(1, "12345") == :failed
  expect Memory.write(0, "late") == :failed

  var byte = [u8(0)]
  expect Memory.read(0, edit byte) == :failed

  Memory.restore_power()
  expect contents().starts_with("abcd") and contents().ends_with("mnop")
}
