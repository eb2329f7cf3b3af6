import ./helpers { stripy }
import ./notation

// Rock 31 of this reef is chalk with one striped patch.
const test_reef = Reef(1)
const perfect: Skin = notation.parse_skin(stripy)

fn on_31(worn: Skin, alarm: Alarm = 0) -> Octopus {
  Octopus { pose: Pose { place: 31, skin: worn }, alarm }
}

// At this tick Mabel is over rock 32.
const mabel_is_next_door = 40

test "a motionless perfect match outlasts every patrol, even from the brink" {
  var me = on_31(perfect, alarm: 99)
  for now in mabel_is_next_door..2000 { expect me.tick(test_reef, now).sighting is none }
  expect me.pose.place == 31 and me.alarm == 0
}

test "the change that completes a perfect match isn't movement" {
  var me = on_31(notation.parse_skin("2 b2:e5 coral|slate"), alarm: 99)
  me.extend_plan([:paint(Change { slot: 0, patch: perfect.slots[0] })])
  expect me.tick(test_reef, mabel_is_next_door).sighting is none
  expect me.alarm == 89
}

test "even a perfect match is noticed as it swims, and is spotted at exactly the limit" {
  (alarm, place) = each((93, 31), (94, 30))
  var me = Octopus { pose: Pose { skin: perfect }, alarm, plan: [:swim(31), :wait] }
  expect me.tick(test_reef, mabel_is_next_door).sighting?.suspicion == 20 - 14
  expect me.pose == Pose { place, skin: perfect }
  expect me.plan.is_empty() == (place == 30)
}

test "no grouper sees into the den" {
  var me = Octopus()
  for now in 0..100 { expect me.tick(test_reef, now).sighting is none }
}
