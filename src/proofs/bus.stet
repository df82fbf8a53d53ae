// What stays true of a bus, whatever the traffic and the faults.
part of bus

spec fn Station.has_ready(self, frame: Frame, now: Int) -> Bool {
  @is_working() and @controller.has_ready(frame, now)
}

spec fn Station.leads_to(self, after: Station, event: Event, end: Micros) -> Bool {
  if not @is_working() { return identical(after, self) }
  after.is_working()
    and controller.follows(@controller, after.controller, event.seen_from(@controller.address), end)
}

spec fn all_follow(before: [Station], after: [Station], event: Event, end: Micros) -> Bool {
  after.size == before.size
    and every i in 0..before.size { before[i].leads_to(after[i], event, end) }
}
