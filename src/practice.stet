// Cases with nothing at stake, and a tally of them for each fork. Nothing here is given a journey.
import random { Rng }
import ./case { Case }
import ./climb { Stage }
import ./debrief
import ./desk { Desk, Sight }
import ./guides { Pattern, Route }
import ./journey
import ./page { Page }
import ./people { Party }
import ./solver { Plan }
import ./words { Names }

pub data Tally { tried: Size = 0, proved: Size = 0 }

// One for each stage.
pub type Tallies = [Tally; 9]

// One practice case.
pub type Drill {
  pub readonly names: Names,
  pub readonly case: Case,
  pub readonly was_nudged: Bool = false,
  // The explanation, once a path has been walked.
  pub readonly debrief: Page? = none,
}

fn Drill.is_tried(self) -> Bool {
  @was_nudged or not @case.visit.heard.is_empty() or @debrief is not none
}

pub fn Drill.sight(self, desk: Desk, warning: Text?) -> Sight {
  Sight { visit: @case.visit, names: @names, stakes: :practice, desk, warning }
}

pub type Practice {
  pub readonly tallies: Tallies = [Tally {}; 9],
  pub readonly rng: Rng,
  pub readonly drill: Drill? = none,
  // The pattern that every case has to post. It isn't saved.
  pub readonly pick: Pattern? = none,
  // The stage that was just asked for, if it has no fair case with the pick.
  pub readonly refused: Stage? = none,
  pub desk: Desk = Desk.new(),
}
  // Dealing a case and leaving it count for nothing.
  claim every pub method except [nudge, confirm] { @tallies == old @tallies }

  // I'm never at a case that doesn't post my pick, and only I change that pick.
  claim if @pick is some(pick) and @drill is some(drill) { drill.case.visit.fork.posted.has(pick) }
  claim every pub method except [toggle_pick] { @pick == old @pick }

// A journey's stages draw from the streams 0 and up, so this one is apart from them all.
const stream = -1

pub fn Practice.new(seed: Int) -> Practice { Practice { rng: random.stream(seed, stream) } }

pub fn Practice.resumed(tallies: Tallies, rng: Rng) -> Practice { Practice { tallies, rng } }

// Picks the pattern, or clears the pick if it's that one already.
pub fn Practice.toggle_pick(edit self, pattern: Pattern) {
  require @drill is none
  claim if old @pick == pattern { @pick is none } else { @pick == pattern }

  // Picking and clearing use up none of the cases to come.
  claim identical(@rng, old @rng)

  @pick = if @pick == pattern { none } else { pattern }
  @refused = none
}

// Deals a case that posts the pick. If the stage has none, no case is in hand afterward.
pub fn Practice.deal(edit self, stage: Stage) {
  claim if @drill is some(drill) {
    drill.names.stage == stage
      and not drill.is_tried()
      and drill.case.visit.allowance == stage.par + stage.spare
      and stage.can_post(drill.case.visit.fork, @pick else stage.debut)
  }

  // Only a pick can be refused.
  claim if @pick is none { @drill is not none }

  // A refusal is never silent, and uses up none of the cases to come.
  claim if @drill is none {
    @refused == stage and identical(@rng, old @rng)
  } else {
    @refused is none
  }

  var rng = @rng
  names = Names { stage, party: Party.gather(edit rng) }
  case = stage.generate_posting(@pick else stage.debut, edit rng) else {
    if @pick is none { panic("each stage has a fork at its par") }
    @drill = none
    @refused = stage
    return
  }

  @rng = rng
  @drill = Drill { names, case }
  @refused = none
  @desk = Desk.new()
}

pub fn Practice.leave(edit self) {
  @drill = none
  @refused = none
}

// The step from `before` counted its case as tried if it had only just been, added `proved` to the
// same tally, and left the other tallies alone.
spec fn Practice.has_tallied(self, before: Practice, proved: Int) -> Bool {
  before.drill is some(was) and @drill is some(now) and every at in 0..9 {
    is_here = at == Int(was.names.stage)
    is_first = is_here and now.is_tried() and not was.is_tried()
    @tallies[at].tried == before.tallies[at].tried + (if is_first { 1 } else { 0 })
      and @tallies[at].proved == before.tallies[at].proved + (if is_here { proved } else { 0 })
  }
}

pub fn Practice.nudge(edit self) {
  claim @has_tallied(old self, 0)

  // A nudge that has a sure way to offer is never free, and an earlier one isn't forgotten.
  claim old @drill is some(was) and @drill is some(now) and {
    visit = was.case.visit
    has_way = any plan: Plan {
      plan.is_sure(visit.fork, visit.heard, visit.questions_left())
    }

    now.was_nudged == (was.was_nudged or has_way) and (now.is_tried() or not has_way)
  }

  edit drill = @drill else panic("a case has been dealt")
  visit = drill.case.visit
  plan = solver.best_plan(visit.fork, visit.heard, visit.questions_left())
  @desk.suggest(plan)
  if plan is none { return }
  if not drill.is_tried() { @tallies[Int(drill.names.stage)].tried += 1 }
  drill.was_nudged = true
}

// Asks the question or walks the path that's in the draft, if it's complete.
pub fn Practice.confirm(edit self) {
  spec earns_star = old @drill is some(was)
    and old @desk.draft is :facing(route)
    and was.case.visit.leaves_only(route)
    and not was.was_nudged
  claim @has_tallied(old self, if earns_star { 1 } else { 0 })
  claim if old @desk.draft is :ready(_) | :facing(_) { @drill is some(now) and now.is_tried() }
  claim old @drill is some(was) and @drill is some(now) and now.was_nudged == was.was_nudged

  edit drill = @drill else panic("a case has been dealt")
  edit tally = @tallies[Int(drill.names.stage)]
  was_tried = drill.is_tried()
  match @desk.draft {
    :ready(question) => drill.case.ask(question) catch _ { panic("a draft can always be asked") }
    :facing(route) => if drill.walk(route) { tally.proved += 1 }
    :empty | :addressed(_) | :about(_, _) | :leaving => return
  }

  if not was_tried { tally.tried += 1 }
  @desk.clear()
}

// Returns whether that would have earned a star.
fn Drill.walk(edit self, route: Route) -> Bool {
  require @debrief is none

  visit = @case.visit
  :safe(cast) = @case.walk(route) else {
    @debrief = debrief.wrong_turn(visit, @names, route, :practice)
    return false
  }

  crossing = journey.crossing(visit, route, @was_nudged)
  @debrief = debrief.right_turn(visit, @names, route, cast, crossing, :practice)
  crossing == :reasoned
}
