fn expect_agreement(members: [Session], start: SessionCount, end: SessionCount) {
  var mask = Mask {}
  for member in members { mask.set(member, true) }

  distinct_members = Set.of(members)
  expect mask.count_in(0, year.max_sessions) == distinct_members.size
  expect mask.count_in(start, end) == distinct_members.count(member => start <= member < end)
  expect mask.first_from(start) == members.filter(member => member >= start).min()
  expect mask.last_before(end) == members.filter(member => member < end).max()
  expect mask.window_before(end).count_ones()
    == distinct_members.count(member => end - 64 <= member < end)

  mask.truncate(end)
  expect members.all(member => mask.has(member) == (member < end))
  for member in members { mask.set(member, false) }
  expect mask == Mask {}
}

test "a mask agrees with a plain list" (members: List<Session>, a: SessionCount, b: SessionCount) {
  expect_agreement(members, min(a, b), max(a, b))
}

test "and at the edges of its words" {
  edges: List<Session> = [0, 1, 63, 64, 65, 127, 128, 703, 704, 741]
  for start in edges {
    for last in edges.filter(edge => edge >= start) {
      expect_agreement(edges, start, last + 1)
      expect_agreement([last], start, last)
    }
  }
}
