// One attempt to cross the island, from fork to fork.
import random { Rng }
import ./case { Case, Outcome }
import ./climb { Stage }
import ./guides { Question, Route }
import ./people { Party }
import ./solver { Plan }
import ./words { Names }

pub const max_lanterns = 3

// How a fork was passed. Only `reasoned` earns a star.
pub type Crossing = reasoned | nudged | lucky

pub type Phase = questioning | walked(Route, Outcome) | crossed | stranded

pub type Journey {
  pub readonly names: Names,
  pub readonly case: Case,
  pub readonly phase: Phase = :questioning,
  pub readonly lanterns: Size = max_lanterns,
  pub readonly crossings: List<Crossing> = [],
  was_nudged: Bool = false,
  rng: Rng,
}

pub fn Journey.new(seed: Int) -> Journey {
  var rng = random.new(seed)
  names = Names { stage: :landing, party: Party.gather(edit rng) }
  case = Stage.landing.generate(edit rng)
  Journey { names, case, rng }
}

pub fn Journey.stage(self) -> Stage { @names.stage }

pub fn Journey.stars(self) -> Int { @crossings.count(crossing => crossing == :reasoned) }

// Whether quitting now would lose anything.
pub fn Journey.is_under_way(self) -> Bool {
  match @phase {
    :questioning => @stage() != :landing or not @case.visit.heard.is_empty()
    :walked(_, _) => true
    :crossed | :stranded => false
  }
}

pub fn Journey.ask(edit self, question: Question) {
  require @phase is :questioning

  @case.ask(question)
}

// Returns a sure way on from here, at the price of this fork's star. If there's none, it's free.
pub fn Journey.nudge(edit self) -> Plan? {
  visit = @case.visit
  plan = try solver.best_plan(visit.fork, visit.heard, visit.questions_left())
  @was_nudged = true
  plan
}

pub fn Journey.walk(edit self, route: Route) {
  require @phase is :questioning

  outcome = @case.walk(route)
  @phase = :walked(route, outcome)
  if outcome is :wrong {
    @lanterns -= 1
  } else {
    is_certain = @case.visit.fork.open_routes(@case.visit.heard) == [route]
    @crossings.push(if not is_certain { :lucky } else if @was_nudged { :nudged } else { :reasoned })
  }
}

// Leaves the fork. A wrong turn leads to a fresh case at the same stage, since knowing one wrong
// path would spoil the old one.
pub fn Journey.move_on(edit self) {
  require @phase is :walked(_, _)

  if @lanterns == 0 {
    @phase = :stranded
  } else if @phase is :walked(_, :wrong) {
    @arrive(@stage())
  } else if @stage().next() is some(next) {
    @arrive(next)
  } else {
    @phase = :crossed
  }
}

fn Journey.arrive(edit self, stage: Stage) {
  @names = Names { stage, party: Party.gather(edit @rng) }
  @case = stage.generate(edit @rng)
  @was_nudged = false
  @phase = :questioning
}
