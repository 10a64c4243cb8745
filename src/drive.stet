// Carries a count through a joint's drive and its slack.
//
// Distances here are whole numbers of parts. A part is a fraction of a degree or a millimeter
// that's chosen for each drive so that nothing has to be rounded.
import ./counter { Move }

// Forward is the way that the joint's position rises.
pub type Direction = forward | backward

// Which way the slack is taken up. While it's `loose`, the motor turns and the joint stands still.
pub type Slack = forward | backward | loose | absent

pub type TickParts = Int where -(1 << 60) <= it <= 1 << 60 and it != 0
pub type SlackParts = Int where it >= 0
pub type WidthParts = Int where it > 0
pub type HomeParts = i128 where -(1 << 100) <= it <= 1 << 100
pub type PartsPerUnit = i128 where 1 <= it <= 1 << 100

pub data Drive {
  parts_per_unit: PartsPerUnit,
  tick: TickParts,  // negative if the count falls as the joint moves forward
  slack: SlackParts,
  home: HomeParts,
  homing: Direction,
  switch_width: WidthParts? = none,  // the switch is a point if it has none
}

// `ticks` is the unwrapped count. It's 0 at home, with the slack taken up in the homing direction.
// `play` is how far the motor can turn forward before the joint follows.
pub data Pose { ticks: Int, play: SlackParts }

// The unwrapped count no longer fits in 64 bits.
pub data CountOverflow {}

pub fn Drive.allows(self, pose: Pose) -> Bool { pose.play <= @slack }

// The play that's left once the joint has moved this way.
pub fn Drive.play_moving(self, direction: Direction) -> SlackParts {
  match direction {
    :forward => 0
    :backward => @slack
  }
}

pub fn Drive.homing_play(self) -> SlackParts { @play_moving(@homing) }

pub fn Drive.position(self, pose: Pose) -> i128 {
  @home + i128(pose.ticks) * @tick + pose.play - @homing_play()
}

pub fn Drive.slack_at(self, pose: Pose) -> Slack {
  if @slack == 0 {
    :absent
  } else if pose.play == 0 {
    :forward
  } else if pose.play == @slack {
    :backward
  } else {
    :loose
  }
}

fn Drive.play_after(self, play: SlackParts, move: Move) -> SlackParts {
  Int((play - move * @tick).clamp(0, @slack))
}

// Returns the pose after the motor has turned by `move` ticks without reversing.
pub fn Drive.moved(self, pose: Pose, move: Move) -> Pose {
  require @allows(pose)

  claim succeeds == (Int.min_value() <= pose.ticks + move <= Int.max_value())
  claim if succeeds { result.ticks == pose.ticks + move and @allows(result) }

  // The joint never moves against the motor, or further than it. It falls short by at most the
  // slack, and it doesn't move until the slack is taken up that way.
  claim if succeeds {
    motor = move * @tick
    joint = @position(result) - @position(pose)
    min(motor, 0) <= joint <= max(motor, 0)
      and -@slack <= motor - joint <= @slack
      and (joint <= 0 or result.play == 0)
      and (joint >= 0 or result.play == @slack)
  }

  ticks = Int.of(pose.ticks + move) else fail CountOverflow {}
  Pose { ticks, play: @play_after(pose.play, move) }
}

// What the play may be. It isn't known at the start of a log or after a doubtful step, and the
// range shrinks as the motor turns.
pub data PlayRange { least: SlackParts, most: SlackParts }

pub fn PlayRange.only(play: SlackParts) -> PlayRange { PlayRange { least: play, most: play } }

pub fn PlayRange.has(self, play: SlackParts) -> Bool { @least <= play <= @most }

pub fn Drive.any_play(self) -> PlayRange {
  claim every play: SlackParts { result.has(play) == (play <= @slack) }

  PlayRange { least: 0, most: @slack }
}

pub fn Drive.plays_after(self, plays: PlayRange, move: Move) -> PlayRange {
  // The range is no wider than it has to be, and no play that was possible is lost.
  claim every play: SlackParts {
    if result.has(play) {
      @play_after(plays.least, move) <= play <= @play_after(plays.most, move)
    }
  }

  claim every play: SlackParts {
    if plays.has(play) { result.has(@play_after(play, move)) }
  }

  PlayRange { least: @play_after(plays.least, move), most: @play_after(plays.most, move) }
}

// A joint that's moving has its slack taken up. This returns its play, if only one side is in
// range.
pub fn Drive.moving_play(self, plays: PlayRange) -> SlackParts? {
  claim (result is none) == (plays.has(0) == plays.has(@slack))
  claim if result is some(play) { plays.has(play) and (play == 0 or play == @slack) }

  match (plays.has(0), plays.has(@slack)) {
    (true, false) => 0
    (false, true) => @slack
    else => none
  }
}

// Returns the pose of a joint that's at home with this much play.
pub fn Drive.at_home(self, play: SlackParts) -> Pose {
  claim result.play == play
  claim if play == @homing_play() { result.ticks == 0 and @position(result) == @home }

  // With other play, home may lie between two ticks, and this is the nearer one.
  claim -@tick.abs() <= 2 * (@position(result) - @home) <= @tick.abs()

  parts = i128(@homing_play() - play) * @tick.sign()
  ticks = parts.div_round(@tick.abs(), :half_up) else never
  Pose { ticks: Int(ticks), play }
}

// The motor may rest anywhere between two ticks, so a true count can be less than a tick from home.
pub fn Drive.may_be_home(self, pose: Pose) -> Bool {
  claim result == (-@tick.abs() < @position(pose) - @home < @tick.abs())

  (@position(pose) - @home).abs() < @tick.abs()
}

pub proof fn equal_counts_give_equal_positions(drive: Drive, first: Pose, second: Pose) {
  require drive.allows(first), drive.allows(second)
  require first.ticks == second.ticks
  require drive.slack_at(first) == drive.slack_at(second), drive.slack_at(first) != :loose

  claim drive.position(first) == drive.position(second)
}

// The claims above take the position, the sides of the slack and the homing play as given. These
// two say what they mean. First, a joint that's driven one way has its slack taken up that way.
pub proof fn slack_follows_the_joint(drive: Drive, pose: Pose, move: Move) {
  require drive.allows(pose), Int.min_value() <= pose.ticks + move <= Int.max_value()

  spec after = drive.moved(pose, move)
  claim (drive.slack_at(after) == :absent) == (drive.slack == 0)
  claim if drive.slack > 0 and drive.position(after) > drive.position(pose) {
    drive.slack_at(after) == :forward
  }

  claim if drive.slack > 0 and drive.position(after) < drive.position(pose) {
    drive.slack_at(after) == :backward
  }
}

// Second, each tick of the count is one tick from home. A joint that has turned against its homing
// direction lags by the whole slack.
pub proof fn position_is_ticks_from_home(drive: Drive, pose: Pose) {
  require drive.allows(pose)

  spec lag = drive.home + pose.ticks * drive.tick - drive.position(pose)
  claim match (drive.slack_at(pose), drive.homing) {
    (:absent, _) | (:forward, :forward) | (:backward, :backward) => lag == 0
    (:forward, :backward) => lag == drive.slack
    (:backward, :forward) => lag == -drive.slack
    (:loose, :backward) => 0 < lag < drive.slack
    (:loose, :forward) => -drive.slack < lag < 0
  }
}

// Where a real joint is, in steps of which a part has `fineness`.
pub spec data Machine { fineness: Int, joint: Int }

// The motor pushes the joint from behind, and pulls it from the far side of the slack.
pub spec fn Machine.turned_to(self, motor: Int, drive: Drive) -> Machine {
  Machine { ..self, joint: min(max(@joint, motor), motor + drive.slack * @fineness) }
}

pub spec fn Machine.is_near(self, real: Int, tracked: Int, drive: Drive) -> Bool {
  (real - tracked * @fineness).abs() < drive.tick.abs() * @fineness
}

// While the count is true, the motor is less than a tick from where it says. Then the position
// stays less than a tick from the real joint too, however many steps and reversals there are.
pub proof fn position_stays_within_a_tick(
  drive: Drive,
  pose: Pose,
  move: Move,
  before: Machine,
  motor: Int,
) {
  require drive.allows(pose), Int.min_value() <= pose.ticks + move <= Int.max_value()
  require before.fineness > 0, before.is_near(before.joint, drive.position(pose), drive)
  require before.is_near(motor, drive.position(pose) - pose.play + move * drive.tick, drive)

  spec after = before.turned_to(motor, drive)
  claim after.is_near(after.joint, drive.position(drive.moved(pose, move)), drive)
}
