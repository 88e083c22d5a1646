import ./samples { after, class_of, minute, sorted }

fn reasons_at(now: Moment, attempts: Str) -> List<Reason> {
  reasons(after(attempts), Timing { now, patience: 10m })
}

test "a student stalls ten minutes after their last first pass" {
  expect reasons_at(minute(11) - 1ms, "-- +- +- ! +-").is_empty()
  expect reasons_at(minute(11), "-- +- +- ! +-") == [:stalled]
  expect reasons_at(minute(10), "! ! !") == [:stalled]
}

test "alternating counts before the timer runs out" {
  expect reasons_at(minute(3), "+- -+ +- -+") == [:alternating]
  expect reasons_at(minute(11), "+- -+ +- -+") == [:stalled, :alternating]
}

test "a finished student is never stuck, unless they break a check" {
  expect reasons_at(minute(1_000_000_000), each("++", "++ !", "+- -+ +- -+ ++")).is_empty()
  expect reasons_at(minute(10), "++ +-") == [:stalled]
}

test "a clock that was set back makes nobody stuck" {
  expect reasons_at(minute(-60), "--").is_empty()
}

test "a stuck student is pointed to the check that others passed first" {
  class = class_of(["--", "-+", "-+", "-+ ++"])
  timing = Timing { now: minute(10), patience: 10m }
  expect diagnose(class[0], Order.infer(2, class), timing) is some(stuck)
    and sorted(stuck.blockers) == [1]
}

fn cannot_compile(attempts: Str) -> Bool {
  Stuck { work: class_of([attempts])[0], reasons: [:stalled], blockers: Set() }.cannot_compile()
}

test cannot_compile {
  "!"       => true
  "- ! !"   => false
  "- ! ! !" => true
  "! ! ! -" => false
  "! ! ! ." => false
  ". ! !"   => false
  ". ! ! !" => true
}
