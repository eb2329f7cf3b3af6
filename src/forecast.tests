const test_reef = Reef(1)

type Steps = List<Step> where it.size <= 20

test "a forecast is what the ticks then do" (
  earlier: Steps,
  later: Steps,
  now: u16,
  ticks_gone: u8,
) {
  // It may be partway through a plan, with its alarm raised.
  var me = Octopus()
  me.extend_plan(earlier)
  start = Int(now) + ticks_gone % 4
  for tick in Int(now)..start { _ = me.tick(test_reef, tick + 1) }

  ahead = of(me, later, test_reef, start)
  me.extend_plan(later)
  var outlooks = List<Outlook>(), spotting: Spotting? = none
  while not me.plan.is_empty() {
    place = me.pose.after(me.plan[0]).place
    ticks = outlooks.size + 1
    if me.tick(test_reef, start + ticks).sighting is some(seen) and seen.is_spotted {
      spotting = Spotting { grouper: seen.watcher.grouper, place, ticks }
    }

    alarm = if spotting is none { me.alarm } else { 100 }
    outlooks.push(Outlook { watcher: groupers.watcher(place, start + ticks), alarm })
  }

  final_alarm = if spotting is none { me.alarm } else { 100 }
  expect ahead == Forecast { outlooks, final_alarm, spotting }
}
