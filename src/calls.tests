import ./samples { box, calls_at }

fn three_calls() -> Calls { calls_at(["A", "B", "C"]) }

fn legs_aboard(container: Container) -> List<Int> {
  [0, 1, 2, 3].filter(leg => three_calls().is_aboard(container, leg))
}

test "no port is called at twice" {
  var calls = three_calls()
  expect calls.add("B") fails :called_twice("B")
  expect calls.ports == ["A", "B", "C"]
  expect calls.find("C") == 2 and calls.find("D") is none
}

test "a load comes aboard at a call, and doesn't go back" {
  calls = three_calls()
  calls.check_route(box(from: "B", to: "C"))
  calls.check_route(box(from: "C", to: "FAR"))
  calls.check_route(box(to: "A"))
  expect calls.check_route(box(from: "FAR", to: "C")) fails :not_a_call("FAR")
  expect calls.check_route(box(from: "B", to: "B")) fails :not_onward("B", "B")
  expect calls.check_route(box(from: "B", to: "A")) fails :not_onward("B", "A")
}

test "a box is on board from its start until its own port" {
  expect legs_aboard(box(to: "A")) == [0]
  expect legs_aboard(box(to: "C")) == [0, 1, 2]
  expect legs_aboard(box(to: "FAR")) == [0, 1, 2, 3]
  expect legs_aboard(box(from: "A", to: "B")) == [1]
  expect legs_aboard(box(from: "B", to: "FAR")) == [2, 3]
  expect legs_aboard(box(from: "C", to: "FAR")) == [3]
}

test "a kept box is on board from its start until the end" {
  destination: Name = each("B", "C", "FAR")
  expect legs_aboard(box(to: destination, is_kept: true)) == [0, 1, 2, 3]
  expect legs_aboard(box(from: "A", to: destination, is_kept: true)) == [1, 2, 3]
}
