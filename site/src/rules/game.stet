// A game is saved as its moves, and the project is rebuilt from them. So whatever has happened to
// the saved text, the page only ever shows a project that the rules could have reached.
import json { Json }
import ./budget { LaunchWeek, timing_of }
import ./chart { Manager, Mirror }
import ./mind { Reaction }
import ./project {
  Project, Refusal, differ_only_in_hidden_faults, have_had_the_same_memos,
  hearings_give_nothing_away, look_alike, managers_give_nothing_away, mirrors_give_nothing_away,
}

pub type Move =
  | visit(mirror: Mirror)
  | order_repair(mirror: Mirror)
  | react(manager: Manager, reaction: Reaction)
  | delay_launch
  | end_week
  | testify(passed: List<Mirror>)
  | launch

pub data Game { seed: u32, booked_week: LaunchWeek, moves: List<Move> = [] }
pub Game is Json

fn make(move: Move, edit project: Project) {
  claim if fails { identical(project, old project) }

  match move {
    :visit(mirror) => project.visit(mirror)
    :order_repair(mirror) => project.order_repair(mirror)
    :react(manager, reaction) => project.react(manager, reaction)
    :delay_launch => project.delay_launch()
    :end_week => project.end_week()
    :testify(passed) => project.testify(passed)
    :launch => project.launch()
  }
}

// The project as a move would leave it, or the refusal of that move.
fn after(move: Move, take project: Project) -> Project {
  make(move, edit project)
  project
}

spec fn outcome(start: Project, moves: [Move]) -> Project {
  latest = moves.last() else return start
  before = outcome(start, moves[..moves.size - 1])
  after(latest, before) catch _ { before }
}

// Each move that's made leaves one mark on the project's record.
spec fn moves_on_record(project: Project) -> Int {
  project.visits.size
    + project.orders.size
    + project.words.size
    + (project.launch_week - project.booked_week)
    + (project.week - 1)
    + if project.has_launched { 1 } else { 0 }
}

// A move that the rules refuse changes nothing, and is passed over. This also counts those moves.
pub fn Game.replay_and_count(self) -> (Project, Int) {
  claim identical(result.0, outcome(Project(@seed, @booked_week), @moves))

  // Every saved move either shows in the project or is counted as left out.
  claim moves_on_record(result.0) + result.1 == @moves.size

  // No save, however it was edited, can crash the rules.
  claim never panics
  claim terminates

  var project = Project(@seed, @booked_week), left_out = 0
  for i, move in @moves {
    invariant moves_on_record(project) + left_out == i

    make(move, edit project) catch _ { left_out += 1 }
  }

  (project, left_out)
}

pub fn Game.replay(self) -> Project {
  claim identical(result, outcome(Project(@seed, @booked_week), @moves))
  claim never panics
  claim terminates

  @replay_and_count().0
}

// Only a move that the rules allow is recorded, and only in the game that the player had `seen`
// when they chose it. In any other, it could cost or mean something else.
pub fn Game.play(edit self, move: Move, seen: Game) {
  spec before = old @replay()
  spec skips_a_hearing = move == :end_week and before.hearing_is_due()
  claim succeeds == (old self == seen and after(move, before) succeeds and not skips_a_hearing)
  claim if fails { identical(self, old self) }
  claim if succeeds { self == Game { ..old self, moves: old @moves + [move] } }

  // Replaying the save gives just the project that making the move did.
  claim if succeeds and @replay() returns replayed { identical(replayed, after(move, before)) }

  var project = @replay()
  is_hearing_due = project.hearing_is_due()
  make(move, edit project)
  if self != seen { fail Refusal.game_has_changed }

  // A replay allows this, since a save from before there were hearings ended those weeks that way.
  if move == :end_week and is_hearing_due { fail Refusal.hearing_is_due }
  @moves.push(move)
}

// Advice to delay can be followed, a week at a time, until the mirror is in time. Where a late
// mirror doesn't get that advice, no number of delays would have saved it.
pub proof fn advice_to_delay_is_sound(project: Project, back_in_week: Int) {
  require not project.has_launched

  spec timing = timing_of(back_in_week, project.launch_week, project.reserve)
  claim (timing == :in_time) == (back_in_week <= project.launch_week)
  claim if timing == :needs_delay { after(:delay_launch, project) succeeds }
  claim if after(:delay_launch, project) returns delayed {
    (timing_of(back_in_week, delayed.launch_week, delayed.reserve) is :in_time | :needs_delay)
      == (timing is :in_time | :needs_delay)
  }
}

fn refusal_of(move: Move, project: Project) -> Refusal? {
  _ = after(move, project) catch refusal { return refusal }
  none
}

// No move is refused for a different reason, or with a different bill, because of a hidden fault.
pub proof fn refusals_give_nothing_away(one: Project, other: Project, move: Move) {
  require differ_only_in_hidden_faults(one, other)
  require if move is :testify(_) { have_had_the_same_memos(one, other) }
  claim refusal_of(move, one) == refusal_of(move, other)

  if move is :testify(passed) { hearings_give_nothing_away(one, other, passed) }
}

// Until the launch, only what a visit finds or a new memo says can tell the two apart. So a hidden
// fault doesn't show in a bill, in what's docked, granted or cut, or in a manager's fear.
pub proof fn moves_give_nothing_away(one: Project, other: Project, move: Move) {
  require differ_only_in_hidden_faults(one, other)
  require if move is :testify(_) { have_had_the_same_memos(one, other) }
  require after(move, one) returns _ and after(move, other) returns _

  spec this = after(move, one)
  spec that = after(move, other)
  claim if move is :visit(_) and this.this_weeks_visit() == that.this_weeks_visit() {
    look_alike(this, that)
  }

  claim if move is :end_week | :testify(_)
      and every mirror: Mirror { this.memo(mirror) == that.memo(mirror) } {
    look_alike(this, that)
  }

  claim if move is not :visit(_) | :end_week | :testify(_) { look_alike(this, that) }

  match move {
    :order_repair(mirror) => mirrors_give_nothing_away(one, other, mirror)
    :react(manager, _) => managers_give_nothing_away(one, other, manager)
    :testify(passed) => hearings_give_nothing_away(one, other, passed)
    else => {}
  }
}
