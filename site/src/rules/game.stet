// A game is saved as its moves, and the project is rebuilt from them. So whatever has happened to
// the saved text, the page only ever shows a project that the rules could have reached.
import json { Json }
import ./budget { LaunchWeek }
import ./chart { Manager, Mirror }
import ./mind { Reaction }
import ./project { Project }

pub type Move =
  | visit(mirror: Mirror)
  | order_repair(mirror: Mirror)
  | react(manager: Manager, reaction: Reaction)
  | delay_launch
  | end_week
  | launch

pub data Game { seed: u32, booked_week: LaunchWeek, moves: List<Move> = [] }
pub Game is Json

fn make(move: Move, edit project: Project) {
  match move {
    :visit(mirror) => project.visit(mirror)
    :order_repair(mirror) => project.order_repair(mirror)
    :react(manager, reaction) => project.react(manager, reaction)
    :delay_launch => project.delay_launch()
    :end_week => project.end_week()
    :launch => project.launch()
  }
}

// A move that the rules refuse changes nothing, and is passed over.
pub fn Game.replay(self) -> Project {
  var project = Project(@seed, @booked_week)
  for move in @moves {
    make(move, edit project) catch _ { continue }
  }

  project
}

// Only a move that the rules allow is recorded.
pub fn Game.play(edit self, move: Move) {
  var project = @replay()
  make(move, edit project)
  @moves.push(move)
}
