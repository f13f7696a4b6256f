import ./helpers { exposed }
import ./history { Event, Time }
import ./model { dike_from, fault_from, planed_to }

// Returns the event behind each trace.
fn makers(events: [Event]) -> List<Time> {
  exposure = exposed(events)
  find(exposure.face).map(each => exposure.true_times[each.maker]).sorted()
}

test "a fault is one trace through all of the layers, and bedding is none" {
  expect makers([:deposit(100), :deposit(400), fault_from(300, 200, 10), planed_to(300)]) == [2]
}

test "a fault breaks an erosion surface in two" {
  expect makers([:deposit(200), planed_to(100), :deposit(400), fault_from(300, 200, 10)])
    == [1, 1, 3]
}

test "where dikes cross, the younger keeps both of its walls whole" {
  expect makers([:deposit(400), dike_from(300, 200), dike_from(500, -200)]) == [1, 1, 1, 1, 2, 2]
}
