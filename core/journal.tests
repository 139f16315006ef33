import ../device { Memory }
import ../simulated { SimulatedMemory, Tear }

const page_size = 32

const areas = Areas {
  entries: Area { first_page: 0, page_count: 6, page_size },
  slots: [
    Area { first_page: 6, page_count: 40, page_size },
    Area { first_page: 46, page_count: 40, page_size },
  ],
}

with Memory = SimulatedMemory.new(page_size, 86)

type FewWrites = Int where 0 <= it <= 2
type Write { size: Int where 1 <= it <= 60, cut_after: FewWrites?, tear: Tear }
type Writes = List<Write> where it.size <= 20

// In these tests, the state is all the entries joined together.
fn Recovered.state(self) -> List<u8> { @checkpoint + @entries.flatten() }

test "a power cut keeps every finished entry, and all or none of its own" (writes: Writes) {
  var journal = create(areas), state = List<u8>()
  for number, write in writes {
    entry = List.filled(write.size, u8(number))
    if write.cut_after is some(count) { Memory.cut_power_after(count, write.tear) }

    var is_finished = true
    {
      if journal.may_append(entry.size) {
        journal.append(entry)
      } else {
        journal.replace_with(state + entry)
      }
    } catch :memory_failed {
      is_finished = false
    }

    Memory.restore_power()
    found = recover(areas)
    expect found.state() == state + entry or (not is_finished and found.state() == state)
    state = found.state()
    if not is_finished { journal = copy found.journal }
  }
}

test "a new journal takes nothing from an old one" {
  var journal = create(areas)
  for _ in 0..each(0..5) { journal.replace_with("old") }
  journal.append("stale")

  journal = create(areas)
  expect recover(areas).state() == []

  journal.replace_with("new")
  expect recover(areas).state() == "new".bytes
}

test "damage to anything but the last write is reported" {
  var journal = create(areas)
  journal.replace_with("first")
  journal.replace_with("second")
  journal.append("one")
  journal.append("two")

  page = each(areas.entries.first_page, areas.slots[0].first_page)
  Memory.contents[page * page_size + each(0..block.header_size + 3)] ^= 1
  expect recover(areas) fails :damaged
}

test "blank memory has no checkpoint" { expect recover(areas) fails :damaged }

test "damage to a checkpoint undoes no entry before it, however the next write is torn" {
  var journal = create(areas), state = copy "first".bytes
  journal.replace_with(state)
  for number in 0..each(1..=3) {
    entry = List.filled(each(1, 20), u8(number))
    journal.append(entry)
    state.extend(entry)
  }

  // A torn entry may leave its header behind.
  if each(false, true) and journal.may_append(1) {
    Memory.contents[journal.pages_used * page_size + 4..][..8].copy_from(u64(1).le_bytes())
  }

  journal.replace_with("second")
  if each(false, true) { journal = copy recover(areas).journal }

  next = List.filled(each(1, 20, 50, 150), u8(9))
  Memory.cut_power_after(each(0, 1), each(Tear.untouched, :mixed(1), :mixed(2), :mixed(3)))
  {
    if journal.may_append(next.size) { journal.append(next) } else { journal.replace_with("third") }
  } catch :memory_failed {}

  Memory.restore_power()
  Memory.contents[areas.slots[0].first_page * page_size] ^= 1
  found = recover(areas) catch :damaged { return }
  expect found.state() == state or found.state() == "third".bytes
}
