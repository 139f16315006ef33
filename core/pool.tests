fn run(start: Size, end: Size) -> Range { Range { start, end } }

test "a search skips used pages, and wraps around" {
  var pool = Pool.new(run(10, 20))
  expect pool.find(7) == [run(10, 17)]
  expect pool.occupy(run(10, 17))

  pool.release(run(11, 12))
  pool.release(run(14, 16))
  expect pool.used == 4
  expect pool.find(6) == [run(17, 20), run(11, 12), run(14, 16)]
}

test "no page is handed out twice, or from outside the pool" {
  var pool = Pool.new(run(10, 20))
  expect pool.occupy(run(12, 14))
  expect not pool.occupy(each(run(13, 15), run(9, 11), run(19, 21), run(900, 1 << 50)))
  expect pool.used == 2
}

test "a page counts as just freed from the write that frees it until the next" {
  var pool = Pool.new(run(10, 20))
  expect pool.was_just_freed([run(19, 20)])
  expect pool.occupy(run(10, 16))
  pool.release(run(14, 16))
  pool.release(run(11, 12))
  pool.note_saved()
  expect pool.was_just_freed([run(16, 20), each(run(11, 12), run(15, 16))])
  expect not pool.was_just_freed([run(10, 11), run(12, 14), run(16, 20)])

  pool.note_saved()
  expect not pool.was_just_freed([run(10, 20)])
}
