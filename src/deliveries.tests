test "a load that drifts from its deliveries is noticed" {
  message: MessageKey = ("+639170000001", 1, 1)
  before = Deliveries()
  var after = copy before
  after.start(message, "palo", ["palo", "leyte"], Moment.epoch())
  expect after.loads_add_up(before)

  after.loads.put("leyte", 0)
  expect not after.loads_add_up(before)
}
