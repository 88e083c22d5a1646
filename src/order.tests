import ./samples { class_of, sorted }

fn order_of(check_count: Int, histories: [Str]) -> Order {
  Order.infer(check_count, class_of(histories))
}

test "a check comes first if students passed it earlier, or have passed only it" {
  order = order_of(2, ["-- +- ++", "+- ++", "+-", "++", "--", "!"])
  expect order.before(1) == [Prerequisite { check: 0, students: 3, exceptions: 0 }]
  expect order.before(0).is_empty()
}

test "two students aren't a tendency, however often they submit" {
  expect order_of(2, ["+- -- +- -- +- ++", "+- ++", "++"]).before(1).is_empty()
  expect order_of(2, []).before(1).is_empty()
}

test "four in five have to agree" {
  expect order_of(2, ["+-", "+-", "+-", "-+"]).before(1).is_empty()
  expect order_of(2, ["+-", "+-", "+-", "+-", "-+"]).before(1)
    == [Prerequisite { check: 0, students: 4, exceptions: 1 }]
}

test "only first passes count" {
  expect order_of(2, ["+- -+ ++", "+- -+", "+- -- -+"]).before(1).size == 1
}

test "a student is blocked by their earliest failing checks" {
  order = order_of(4, ["+--- ++-- ++++", "+--- ++-- ++++", "+--- ++-- ++++"])
  expect sorted(order.blockers(Set.of([0, 1, 2, 3]))) == [0]
  expect sorted(order.blockers(Set.of([1, 3]))) == [1]
  expect sorted(order.blockers(Set.of([2, 3]))) == [2, 3]
}

test "if the checks form a circle, they all block" {
  // Each student starts at another of five checks and goes round, so each check follows the last.
  class = class_of([
    "+---- ++--- +++-- ++++-",
    "-+--- -++-- -+++- -++++",
    "--+-- --++- --+++ +-+++",
    "---+- ---++ +--++ ++-++",
    "----+ +---+ ++--+ +++-+",
  ])
  order = Order.infer(5, class)
  for check in 0..5 {
    expect order.before(check).map(earlier => earlier.check) == [(check + 4) % 5]
  }

  expect order.blockers(Set.of([0, 1, 2, 3, 4])).size == 5
}
