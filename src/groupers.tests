expect List.filled_by(13, at => Grouper.mabel.place(4 * at))
  == [12, 13, 14, 24, 34, 44, 54, 53, 52, 42, 32, 22, 12]

test "a grouper never jumps" (grouper: Grouper, now: u32) {
  expect places.distance(grouper.place(now), grouper.next_place(now)) == 1
}

test "the rounds together repeat with each cycle" (place: Place, now: u32) {
  expect watcher(place, Int(now) + cycle) == watcher(place, now)
}

test "every rock but the den is watched at some times, and not at others" {
  place: Place = each(10..60)
  watched = List.filled_by(1000, now => watcher(place, now) is not none)
  expect watched.has(true) == (place != places.den)
  expect watched.has(false)
}

test "the nearest grouper is the one that watches" (place: Place, now: u32) {
  nearest =
    Grouper.all.map(each => places.distance(each.place(now), place)).min() else panic("none")
  expect watcher(place, now)?.distance == if nearest <= 2 and place != 30 { nearest } else { none }
}
