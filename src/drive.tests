// A tick is 10 parts, and the slack is two and a half ticks.
const drive = Drive { parts_per_unit: 100, tick: 10, slack: 25, home: 1000, homing: :forward }

// Returns the position and the slack after each move, starting from home.
fn path(through: Drive, moves: [Int]) -> List<(Int, Slack)> {
  var pose = through.at_home(through.homing_play()), stops = List<(Int, Slack)>()
  for move in moves {
    pose = through.moved(pose, move)
    stops.push((Int(through.position(pose)), through.slack_at(pose)))
  }

  stops
}

test "the joint waits while the motor crosses the slack" {
  expect path(drive, [5, -1, -1, -1, 1, 2]) == [
    (1050, :forward),
    (1050, :loose),
    (1050, :loose),
    (1045, :backward),
    (1045, :loose),
    (1050, :forward),
  ]
}

test "a joint that homes backward has the slack ahead of it" {
  expect path(Drive { ..drive, homing: :backward }, [0, 2, 1, -3])
    == [(1000, :backward), (1000, :loose), (1005, :forward), (1000, :backward)]
}

test "a reversed counter moves the joint the other way" {
  expect path(Drive { ..drive, tick: -10 }, [-5, 3]) == [(1050, :forward), (1045, :backward)]
}

test "reaching home from the other side puts the motor across the slack" {
  expect drive.at_home(25) == Pose { ticks: -3, play: 25 }
  expect Drive { ..drive, tick: -10 }.at_home(25) == Pose { ticks: 3, play: 25 }
}

test "a count that outgrows 64 bits is refused" {
  expect drive.moved(Pose { ticks: Int.max_value(), play: 0 }, 1) fails CountOverflow {}
}
