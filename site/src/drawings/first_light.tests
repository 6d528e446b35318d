// These read the picture back from any telescope, and hold it up to the record of faults.
import test_tabs { BrowserTab, css, wait }
import ../helpers { open_game, weeks_pass }
import ../rules/budget { LaunchWeek }
import ../rules/fault { Fault }
import ../rules/game { Game, Move }
import ../rules/news { Kind }

with test_tabs

// The middle of each mirror's place in the picture, worked out apart from the code.
const places: List<Text> = [
  "0.0,-152.4", "0.0,-304.8", "132.0,-228.6", "132.0,-76.2", "264.0,-152.4", "264.0,0.0",
  "132.0,76.2", "264.0,152.4", "132.0,228.6", "0.0,152.4", "0.0,304.8", "-132.0,228.6",
  "-132.0,76.2", "-264.0,152.4", "-264.0,0.0", "-132.0,-76.2", "-264.0,-152.4", "-132.0,-228.6",
]

// Each kind's name, and how many ellipses, paths, circles and polygons make its shape.
table look_of(kind: Kind) -> (Text, List<Int>) {
  :scratch     => ("Scratch", [1, 2, 0, 0])
  :warp        => ("Warp", [1, 1, 0, 0])
  :haze        => ("Haze", [1, 0, 1, 0])
  :wrong_curve => ("Wrong curve", [0, 0, 4, 0])
  :stuck_motor => ("Stuck motor", [0, 3, 1, 0])
  :loose_mount => ("Loose mount", [1, 0, 0, 1])
}

// How bad a fault is in the picture, or none if its repair was finished in time.
fn severity_at_launch(fault: Fault, launch_week: Int) -> Int? {
  ordered = fault.repair_ordered else return fault.first_severity + 4 * (launch_week - fault.began)
  severity = fault.first_severity + 4 * (ordered - fault.began)
  weeks = if severity < 35 { 1 } else if severity < 70 { 2 } else { 3 }
  if ordered + weeks <= launch_week { none } else { severity }
}

fn scale_of(tab: BrowserTab, blemish: Str) -> F64? {
  transform = try tab.attribute(css(blemish), "transform")
  (try transform.strip_prefix("scale(")).cut(')').0.to_float()
}

fn expect_true_picture(game: Game) -> BrowserTab {
  tab = open_game(game.moves, booked_week: game.booked_week, seed: game.seed)
  project = game.replay()
  record = project.debrief()?.faults else panic("it didn't launch")
  var left = 0
  for mirror, fault in record {
    severity = severity_at_launch(fault, project.launch_week) else continue
    left += 1
    flaw = "#flaw-{mirror.name}"
    (name, shapes) = look_of(fault.kind)
    expect tab.attribute(css(flaw), "aria-label") == "{name} in {mirror.label}, severity {severity}"
    moved = tab.attribute(css(flaw), "transform")?.replace("-0.0", "0.0")
    expect moved == "translate({places[Int(mirror)]})"
    expect scale_of(tab, "{flaw} .blemish")?.to_fixed(2) == (F64(36 + severity) / 100.0).to_fixed(2)
    expect ["ellipse", "path", "circle", "polygon"].map(
      tag => tab.count(css("{flaw} .blemish {tag}"))
    ) == shapes
  }

  // Nothing else is drawn but the star, the galaxies, three definitions and each mirror's markers.
  expect tab.count(css(".flaw")) == left and tab.count(css(".blemish")) == left
  expect tab.count(css(".picture > *")) == 5 + 2 * 18 + left
  tab
}

// Each week the director may visit a mirror, and tries to repair it and another.
data Turn { visited: Mirror?, repaired: Mirror }

test "every flaw that's drawn is one recorded, unrepaired fault, and none is left out" (
  seed: u32,
  booked_week: LaunchWeek,
  is_delayed: Bool,
  turns: [Turn; 16],
) {
  set_time_limit(240s)
  var moves = List<Move>()
  if is_delayed { moves.push(:delay_launch) }
  for turn in turns {
    if turn.visited is some(mirror) { moves.extend([:visit(mirror), :order_repair(mirror)]) }
    moves.extend([:order_repair(turn.repaired), :launch, :end_week])
  }

  _ = expect_true_picture(Game { seed, booked_week, moves })
}

// In week 8, C4's repair takes two weeks.
test "a mirror that's back in the week of the launch has no flaw, and one that's a week late has" {
  (booked_week, flaws) = each((9, 12), (10, 11))
  moves = weeks_pass(7) + [:visit(:c4), :order_repair(:c4)] + weeks_pass(2) + [:launch]
  tab = expect_true_picture(Game { seed: 7, booked_week, moves })
  expect tab.count(css(".flaw")) == flaws
}

// Between them, these have a fault in every mirror, and a launch in week 16 makes them largest.
test "each flaw lies over its own mirror, is inside the frame, and opens that mirror's memo" {
  set_time_limit(240s)
  tab = open_game(weeks_pass(15) + [:launch], booked_week: 16, seed: each(7, 11_671, 44_503))
  wait(5s)
  frame = tab.bounding_box(css(".picture"))
  for mirror in Mirror.all.filter(it => tab.count(css("#flaw-{it.name}")) > 0) {
    shape = tab.bounding_box(css("#flaw-{mirror.name} .blemish"))
    place = tab.bounding_box(css(".outline", text: mirror.label))
    expect (shape.x + shape.width / 2.0 - place.x - place.width / 2.0).abs() < place.width / 10.0
    expect (shape.y + shape.height / 2.0 - place.y - place.height / 2.0).abs() < place.width / 10.0
    expect max(shape.width, shape.height) > place.width / 3.0
    expect frame.x <= shape.x and shape.x + shape.width <= frame.x + frame.width
    expect frame.y <= shape.y and shape.y + shape.height <= frame.y + frame.height
    tab.click(css("#flaw-{mirror.name}"))
    expect tab.texts(css("dialog h2")) == ["Mirror {mirror.label}"]
    tab.click("Close")
  }
}
