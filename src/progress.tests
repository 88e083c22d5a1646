import ./samples { after, minute, sorted }

test "the stuck timer starts at the first attempt, whatever it found" {
  expect after(each("!", "--", "! -- --")).progressed_at == minute(0)
}

test "a first pass resets the stuck timer, even if another check breaks" {
  expect after("--- +--").progressed_at == minute(1)
  expect after("--- +-- -+-").progressed_at == minute(2)
}

test "passing a check again doesn't reset the stuck timer" {
  expect after("-- +- +-").progressed_at == minute(1)
  expect after("-- +- -- +-").progressed_at == minute(1)
  expect after("-- +- ! +-").progressed_at == minute(1)
  expect after("-- +- .- +-").progressed_at == minute(1)
}

test "an attempt that didn't compile leaves the checks as they were" {
  progress = after("+-- ! !")
  expect sorted(progress.failing()) == [1, 2] and progress.first_passed.keys() == [0]
  expect progress.attempts == 3 and progress.compile_errors_in_a_row == 2
  expect after("+-- ! ! +--").compile_errors_in_a_row == 0
}

test "an exercise is finished while no check's last result is a failure" {
  expect after("+- ++").is_finished() and after("++ !").is_finished()
  expect after("+- .+").is_finished() and not after("+- +.").is_finished()
  expect not after("!").is_finished() and not after("++ +-").is_finished()
}

fn loop_of(attempts: Str) -> List<List<Check>> {
  after(attempts).alternating_between().map(failed => sorted(failed))
}

test "going back and forth between wrong results is alternating, but one undo isn't" {
  expect loop_of("+- -+ +-").is_empty()
  expect loop_of("+- -+ +- -+") == [[1], [0]]
  expect loop_of("+- -+ ".repeat(20)) == [[1], [0]]
  expect loop_of("+-- -+- --+ +-- -+-") == [[1, 2], [0, 2], [0, 1]]
}

// A, B and C are three wrong results.
fn alternates(attempts: Str) -> Bool {
  after(attempts.replace("A", "+--").replace("B", "-+-").replace("C", "--+")).is_alternating()
}

test alternates {
  "A B A B"         => true
  "A B C A B"       => true
  "A B C B A B"     => true
  "A B B ! A ... B" => true
  "A B A"           => false
  "A B C A C"       => false
  "A B C B A"       => false
  "A B A B C"       => false
  "+++ A +++ A"     => false
}

test "a crash counts as alternating if it undoes the last step, or happens twice" {
  expect alternates("--- +-- --- +--") and alternates("+-- ++- --- ++- ---")
}

test "resubmitting and compile errors neither make a loop nor break one" {
  expect loop_of("+- +- +- +- +-").is_empty() and loop_of("+- ! +- ! +-").is_empty()
  expect loop_of("+- +- ! -+ -+ +- ! -+ -+ !") == [[1], [0]]
}

test "an attempt that names no check neither makes a loop nor breaks one" {
  expect loop_of(".. +- .. +- ..").is_empty()
  expect loop_of(".. +- .. -+ .. +- .. -+ ..") == [[1], [0]]
  expect loop_of("... --- +-- -+- --+ ++- +-+ --- +--").size == 6
}

test "a loop ends with a new result, or with finishing" {
  expect loop_of("+-- -+- +-- -+- ---").is_empty()
  expect loop_of("+- -+ +- -+ ++").is_empty()
  expect loop_of(each("++ +- ++ +-", "++ +- ++ +- ++")).is_empty()
}

test "only the loop that the student is in now is listed" {
  expect loop_of("+-- -+- +-- --+ --- --+ ---") == [[0, 1], [0, 1, 2]]
  expect loop_of("+-- -+- --+ -+- +-- -+-") == [[1, 2], [0, 2], [0, 1]]
}

test "a loop starts where the student last had each side of their latest change" {
  // In A B A C A B that's the first B, and in A B C A D B A B it's the second A, so C is left out.
  expect loop_of("+-- -+- +-- --+ +-- -+-") == [[0, 2], [1, 2], [0, 1]]
  expect loop_of("+-- -+- --+ +-- --- -+- +-- -+-") == [[1, 2], [0, 1, 2], [0, 2]]
}

test "a loop through six results is noticed, and one through seven isn't" {
  expect loop_of("--- +-- -+- --+ ++- +-+ --- +--").size == 6
  expect loop_of("--- +-- -+- --+ ++- +-+ -++ --- +--").is_empty()
}
