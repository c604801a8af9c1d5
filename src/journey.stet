// One attempt to cross the island, from fork to fork.
import bytes { Bytes }
import random { Rng }
import ./case { Case, Outcome }
import ./climb { Stage }
import ./fork { Visit }
import ./guides { Exchange, Question, Route }
import ./people { Party }
import ./solver { Plan }
import ./stakes { Crossing, Progress, Stakes }
import ./words { Names }

pub const max_lanterns = 3

// How a fork is passed by someone who takes its safe path.
pub fn crossing(visit: Visit, safe: Route, was_nudged: Bool) -> Crossing {
  is_certain = visit.fork.open_routes(visit.heard) == [safe]
  if not is_certain { :lucky } else if was_nudged { :nudged } else { :reasoned }
}

pub type Phase = questioning | walked(Route, Outcome) | crossed | stranded

pub type Journey {
  pub readonly seed: Int,
  pub readonly names: Names,
  pub readonly case: Case,
  pub readonly phase: Phase = :questioning,
  pub readonly lanterns: Size = max_lanterns,
  pub readonly crossings: List<Crossing> = [],
  pub readonly was_nudged: Bool = false,
  rng: Rng,
}
  claim @case.visit.allowance == @names.stage.par + @names.stage.spare

  // Each fork that's been passed has one crossing, so none is skipped or earns two stars.
  claim @crossings.size
    == Int(@names.stage) + if @phase is :walked(_, :safe(_)) | :crossed { 1 } else { 0 }
  claim if @phase is :crossed { @crossings.size == Stage.all.size }
  claim if @phase is :walked(route, outcome) {
    (outcome is :safe(_)) == (route == @case.world().safe)
  }

  // Nobody goes on without a lantern, or is stranded with one.
  claim @lanterns <= 3
  claim match @phase {
    :stranded => @lanterns == 0
    :walked(_, :wrong) => @lanterns < 3
    :questioning | :walked(_, :safe(_)) | :crossed => @lanterns > 0
  }

  // Only walking a path wins or loses anything.
  claim every method except [walk] { @lanterns == old @lanterns and @crossings == old @crossings }

  // Until the traveler leaves a fork, its secret stays put, and a nudge isn't forgotten.
  claim every pub method except [move_on] {
    @case.world() == (old @case).world()
      and @names == old @names
      and (@was_nudged or not old @was_nudged)
  }

  claim every pub method except [ask, move_on] { @case == old @case }
  claim every pub method except [nudge, move_on] { @was_nudged == old @was_nudged }
  claim every pub method except [walk, move_on] { @phase == old @phase }

  // Any move leaves something to lose by giving up, until the journey ends.
  claim every pub method {
    @is_under_way()
      or @phase is :crossed | :stranded
      or (@phase == old @phase
        and @case.visit == old @case.visit
        and @was_nudged == old @was_nudged
        and not (old self).is_under_way())
  }

// A journey that's read is refused unless it meets the claims above.
pub Journey is Bytes

pub fn Journey.new(seed: Int) -> Journey {
  claim result.is_at_fresh_fork(:landing) and result.lanterns == 3

  var rng = luck_at(:landing, seed)
  names = Names { stage: :landing, party: Party.gather(edit rng) }
  case = Stage.landing.generate(edit rng)
  Journey { seed, names, case, rng }
}

// Each stage draws its cases apart from the others, so a wrong turn doesn't change the forks ahead.
fn luck_at(stage: Stage, seed: Int) -> Rng { random.stream(seed, Int(stage)) }

pub fn Journey.progress(self) -> Progress {
  Progress { stage: @stage(), lanterns: @lanterns, stars: @stars(), crossings: @crossings }
}

pub fn Journey.stakes(self) -> Stakes { :journey(@progress()) }

pub fn Journey.stage(self) -> Stage { @names.stage }

spec fn Journey.is_at_fresh_fork(self, stage: Stage) -> Bool {
  @phase is :questioning
    and @names.stage == stage
    and @case.visit.heard.is_empty()
    and not @was_nudged
}

pub fn Journey.stars(self) -> Int { @crossings.count(how => how == :reasoned) }

// What a journey that reached the ship is ranked by.
pub data Score { stars: Int, lanterns: Size }

pub fn Score.beats(self, other: Score) -> Bool {
  (@stars, @lanterns) > (other.stars, other.lanterns)
}

// It's none until the last fork has been passed.
pub fn Journey.score(self) -> Score? {
  if @crossings.size < Stage.all.size { return none }
  Score { stars: @stars(), lanterns: @lanterns }
}

// Whether giving up this journey would lose anything.
pub fn Journey.is_under_way(self) -> Bool {
  match @phase {
    :questioning => {
      has_walked = @stage() != :landing or @lanterns < max_lanterns
      has_walked or @was_nudged or not @case.visit.heard.is_empty()
    }
    :walked(_, _) => true
    :crossed | :stranded => false
  }
}

pub fn Journey.ask(edit self, question: Question) {
  require @phase is :questioning
  spec before = old @case.visit
  claim succeeds == (before.heard.size < before.allowance and before.fork.can_ask(question))
  claim if fails { @case.visit == before }
  claim if succeeds {
    said = @case.world().reply(@case.world().recall(before.heard), question)
    @case.visit == Visit { ..before, heard: before.heard + [Exchange { question, said }] }
  }

  @case.ask(question)
}

// Returns a sure way on from here, at the price of this fork's star. If there's none, it's free.
pub fn Journey.nudge(edit self) -> Plan? {
  claim @was_nudged == (old @was_nudged or result is not none)
  claim match result {
    some(plan) => plan.is_sure(@case.visit.fork, @case.visit.heard, @case.visit.questions_left())
    none => every plan: Plan {
      not plan.is_sure(@case.visit.fork, @case.visit.heard, @case.visit.questions_left())
    }
  }

  visit = @case.visit
  plan = try solver.best_plan(visit.fork, visit.heard, visit.questions_left())
  @was_nudged = true
  plan
}

pub fn Journey.walk(edit self, route: Route) {
  require @phase is :questioning
  spec is_right = route == (old @case).world().safe
  spec is_proved = (old @case).visit.leaves_only(route)
  claim @phase is :walked(taken, _) and taken == route
  claim @lanterns == old @lanterns - if is_right { 0 } else { 1 }
  claim if not is_right {
    @crossings == old @crossings
  } else if not is_proved {
    @crossings == old @crossings + [:lucky]
  } else {
    @crossings == old @crossings + [if @was_nudged { :nudged } else { :reasoned }]
  }

  // A guess never earns a star, and reasoning never costs a lantern or goes without its star.
  claim @stars() == (old self).stars() + if is_proved and not @was_nudged { 1 } else { 0 }
  claim if is_proved { @lanterns == old @lanterns }

  outcome = @case.walk(route)
  @phase = :walked(route, outcome)
  if outcome is :wrong {
    @lanterns -= 1
  } else {
    @crossings.push(crossing(@case.visit, route, @was_nudged))
  }
}

// Leaves the fork. A wrong turn leads to a fresh case at the same stage, since knowing one wrong
// path would spoil the old one.
pub fn Journey.move_on(edit self) {
  require @phase is :walked(_, _)
  claim if @lanterns == 0 {
    @phase is :stranded
  } else if @crossings.size == Stage.all.size {
    @phase is :crossed
  } else {
    @is_at_fresh_fork(Stage.all[@crossings.size])
  }

  if @lanterns == 0 {
    @phase = :stranded
  } else if @phase is :walked(_, :wrong) {
    @arrive(@stage())
  } else if @stage().next() is some(next) {
    @rng = luck_at(next, @seed)
    @arrive(next)
  } else {
    @phase = :crossed
  }
}

fn Journey.arrive(edit self, stage: Stage) {
  proved require @lanterns > 0 and @crossings.size == Int(stage)
  claim @is_at_fresh_fork(stage)

  @names = Names { stage, party: Party.gather(edit @rng) }
  @case = stage.generate(edit @rng)
  @was_nudged = false
  @phase = :questioning
}
