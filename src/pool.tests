fn refusal_of(controls: Reads?, smallest_share: Reads?, fair_share: Reads?) -> Text {
  Settings { controls, smallest_share, fair_share }.refusal(50) else ""
}

test "each setting is accepted up to its limit, and refused by name beyond it" {
  expect refusal_of(none, none, none) == "" and refusal_of(0, 0, 1) == ""
  expect refusal_of(49, none, none) == ""
  expect refusal_of(each(50, 51), none, none)
    == "Controls must be less than the capacity, which is 50."
  expect refusal_of(2, 48, each(48, 500)) == ""
  expect refusal_of(2, 49, none)
    == "The smallest share can't exceed the room for projects, which is 48."
  expect refusal_of(none, 10, 9)
    == "The fair share must be at least the smallest share, which is 10."
  expect refusal_of(none, none, 0) == "The fair share must be at least one read."
}

test "projects share what the controls leave, and nothing if a setting is refused" {
  expect Settings {}.room_in(50) == 50 and Settings { controls: 2 }.room_in(50) == 48
  expect Settings { controls: 2, smallest_share: 49 }.room_in(50) == 0
}

test "a top-up reaches the smallest share, and no further" {
  expect [1, 9, 10, 11].map(planned => Settings { smallest_share: 10 }.top_up(planned))
    == [9, 1, 0, 0]
  expect Settings {}.top_up(1) == 0
}

test "a project's later reads use up its top-up before they take more room" {
  var pool = Pool(room: 25, smallest_share: 10)
  expect pool.plan(1, 3) == 3 and pool.spare == 15
  expect pool.plan(2, 14) == 14 and pool.spare == 1
  expect pool.plan(1, 6) == 6 and pool.spare == 1
  expect pool.plan(1, 6) == 2 and pool.spare == 0
  expect pool.planned.values() == [11, 14]
}

test "a pool takes nothing after the first read that doesn't fit" {
  var pool = Pool(room: 19, smallest_share: 10)
  expect pool.plan(1, 3) == 3
  expect pool.plan(2, 1) == 0
  expect pool.plan(1, 1) == 0
  expect pool.planned.keys() == [1] and pool.spare == 9
}
