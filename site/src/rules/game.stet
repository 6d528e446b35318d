// A game is saved as its moves, and the project is rebuilt from them. So whatever has happened to
// the saved text, the page only ever shows a project that the rules could have reached.
import json { Json }
import ./budget { LaunchWeek }
import ./chart { Manager, Mirror }
import ./mind { Reaction }
import ./project { Project }

pub type Move =
  | visit(mirror: Mirror)
  | order_repair(mirror: Mirror)
  | react(manager: Manager, reaction: Reaction)
  | delay_launch
  | end_week
  | launch

pub data Game { seed: u32, booked_week: LaunchWeek, moves: List<Move> = [] }
pub Game is Json

fn make(move: Move, edit project: Project) {
  claim if fails { identical(project, old project) }

  match move {
    :visit(mirror) => project.visit(mirror)
    :order_repair(mirror) => project.order_repair(mirror)
    :react(manager, reaction) => project.react(manager, reaction)
    :delay_launch => project.delay_launch()
    :end_week => project.end_week()
    :launch => project.launch()
  }
}

// The project as a move would leave it, or the refusal of that move.
fn after(move: Move, take project: Project) -> Project {
  make(move, edit project)
  project
}

spec fn outcome(start: Project, moves: [Move]) -> Project {
  latest = moves.last() else return start
  before = outcome(start, moves[..moves.size - 1])
  after(latest, before) catch _ { before }
}

// A move that the rules refuse changes nothing, and is passed over.
pub fn Game.replay(self) -> Project {
  claim identical(result, outcome(Project(@seed, @booked_week), @moves))

  // No save, however it was edited, can crash the rules.
  claim never panics
  claim terminates

  var project = Project(@seed, @booked_week)
  for move in @moves {
    make(move, edit project) catch _ { continue }
  }

  project
}

// Only a move that the rules allow is recorded.
pub fn Game.play(edit self, move: Move) {
  spec before = old @replay()
  claim succeeds == (after(move, before) succeeds)
  claim if fails { identical(self, old self) }
  claim if succeeds { self == Game { ..old self, moves: old @moves + [move] } }

  // Replaying the save gives just the project that making the move did.
  claim if succeeds { identical(@replay(), after(move, before)) }

  var project = @replay()
  make(move, edit project)
  @moves.push(move)
}
