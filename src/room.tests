import ./network

// With a limit of 100 MB, each percent is a megabyte.
fn memory_at(percent: Int) -> Memory { Memory { limit: 100_000_000, used: percent * 1_000_000 } }

test "notices have room up to 60%, or up to 70% for their reserve" {
  for (percent, free) in [(40, 20), (58, 5), (65, 5), (68, 2), (70, 0)] {
    expect memory_at(percent).free_for_notices(Center()) == free * 1_000_000
  }
}

test "once notices hold their reserve, only what gives way makes room past 60%" {
  var center = Center()
  notice = backlog.Message { kind: :notice, sender: "x", body: "x".repeat(1_600) }
  for _ in 0..3_000 { _ = center.submit("+639170000001", notice) }

  expect memory_at(59).free_for_notices(center) == 1_000_000
  expect memory_at(61).free_for_notices(center) < 0
  expect memory_at(61).free_for_notices(center, giving_way: 3_000_000) == 2_000_000
}

test "what's added after the room was measured comes off it" {
  var center = Center()
  measured = Room(center, entries: 4)
  for at, left in [3, 2, 1, 0, 0] {
    center.place("link-{at}", network.Node { kind: :link, parent: "-", capacity: 1 })
    expect measured.entries_left(center) == left
    expect measured.is_half_taken(center) == (left < 2)
  }
}
