// Cases with nothing at stake, and a tally of them for each fork. Nothing here is given a journey.
import random { Rng }
import ./case { Case }
import ./climb { Stage }
import ./debrief
import ./desk { Desk, Sight }
import ./guides { Route }
import ./journey
import ./page { Page }
import ./people { Party }
import ./solver
import ./words { Names }

pub data Tally { tried: Size = 0, proved: Size = 0 }

// One for each stage.
pub type Tallies = [Tally; 9]

// One practice case.
pub type Drill {
  pub readonly names: Names,
  pub readonly case: Case,
  pub readonly was_nudged: Bool = false,
  // The explanation, once a path has been walked.
  pub readonly debrief: Page? = none,
}

fn Drill.is_tried(self) -> Bool {
  @was_nudged or not @case.visit.heard.is_empty() or @debrief is not none
}

pub fn Drill.sight(self, desk: Desk, warning: Text?) -> Sight {
  Sight { visit: @case.visit, names: @names, progress: none, desk, warning }
}

pub type Practice {
  pub readonly tallies: Tallies = [Tally {}; 9],
  pub readonly rng: Rng,
  pub readonly drill: Drill? = none,
  pub desk: Desk = Desk.new(),
}

// A journey's stages draw from the streams 0 and up, so this one is apart from them all.
const stream = -1

pub fn Practice.new(seed: Int) -> Practice { Practice { rng: random.stream(seed, stream) } }

pub fn Practice.resumed(tallies: Tallies, rng: Rng) -> Practice { Practice { tallies, rng } }

pub fn Practice.deal(edit self, stage: Stage) {
  names = Names { stage, party: Party.gather(edit @rng) }
  @drill = Drill { names, case: stage.generate(edit @rng) }
  @desk = Desk.new()
}

pub fn Practice.leave(edit self) { @drill = none }

pub fn Practice.nudge(edit self) {
  edit drill = @drill else panic("a case has been dealt")
  visit = drill.case.visit
  plan = solver.best_plan(visit.fork, visit.heard, visit.questions_left())
  @desk.suggest(plan)
  if plan is none { return }
  if not drill.is_tried() { @tallies[Int(drill.names.stage)].tried += 1 }
  drill.was_nudged = true
}

// Asks the question or walks the path that's in the draft, if it's complete.
pub fn Practice.confirm(edit self) {
  edit drill = @drill else panic("a case has been dealt")
  edit tally = @tallies[Int(drill.names.stage)]
  was_tried = drill.is_tried()
  match @desk.draft {
    :ready(question) => drill.case.ask(question) catch _ { panic("a draft can always be asked") }
    :facing(route) => if drill.walk(route) { tally.proved += 1 }
    :empty | :addressed(_) | :about(_, _) | :leaving => return
  }

  if not was_tried { tally.tried += 1 }
  @desk.clear()
}

// Returns whether that would have earned a star.
fn Drill.walk(edit self, route: Route) -> Bool {
  require @debrief is none

  visit = @case.visit
  :safe(cast) = @case.walk(route) else {
    @debrief = debrief.wrong_turn(visit, @names, route, :practice)
    return false
  }

  crossing = journey.crossing(visit, route, @was_nudged)
  @debrief = debrief.right_turn(visit, @names, route, cast, crossing, :practice)
  crossing == :reasoned
}
