import ./position { Position }

fn three_calls() -> Calls {
  var calls = Calls()
  calls.add("A")
  calls.add("B")
  calls.add("C")
  calls
}

fn box(origin: Name?, destination: Name) -> Container {
  Container { id: "X", position: Position { bay: 1, row: 1, tier: 82 }, destination, origin }
}

fn legs_aboard(container: Container) -> List<Int> {
  [0, 1, 2, 3].filter(leg => three_calls().is_aboard(container, leg))
}

test "no port is called at twice" {
  var calls = three_calls()
  expect calls.add("B") fails :called_twice("B")
  expect calls.ports == ["A", "B", "C"]
  expect calls.find("C") == 2 and calls.find("D") is none
}

test "a load comes aboard at a call, and doesn't go back" {
  calls = three_calls()
  calls.check_route(box("B", "C"))
  calls.check_route(box("C", "FAR"))
  calls.check_route(box(none, "A"))
  expect calls.check_route(box("FAR", "C")) fails :not_a_call("FAR")
  expect calls.check_route(box("B", "B")) fails :not_onward("B", "B")
  expect calls.check_route(box("B", "A")) fails :not_onward("B", "A")
}

test "a box is on board from its start until its own port" {
  expect legs_aboard(box(none, "A")) == [0]
  expect legs_aboard(box(none, "C")) == [0, 1, 2]
  expect legs_aboard(box(none, "FAR")) == [0, 1, 2, 3]
  expect legs_aboard(box("A", "B")) == [1]
  expect legs_aboard(box("B", "FAR")) == [2, 3]
  expect legs_aboard(box("C", "FAR")) == [3]
}

test "a kept box is on board from its start until the end" {
  destination: Name = each("B", "C", "FAR")
  expect legs_aboard(Container { ..box(none, destination), is_kept: true }) == [0, 1, 2, 3]
  expect legs_aboard(Container { ..box("A", destination), is_kept: true }) == [1, 2, 3]
}
