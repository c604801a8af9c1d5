// A fork in play. This is the only module that holds the secret.
import bytes { Bytes }
import ./fork { Fork, Visit }
import ./guides { Exchange, Pattern, Question, Route, World }
import ./solver { Plan }

// Some plan reaches the safe path within the allowance, whichever world is the real one.
spec fn is_fair(fork: Fork, allowance: Size) -> Bool {
  any plan: Plan { plan.is_sure(fork, [], allowance) }
}

pub type Case { pub readonly visit: Visit, secret: World }
  claim is_fair(@visit.fork, @visit.allowance)

  // The safe path is on the signpost, and each guide has a different posted pattern.
  claim @visit.fork.allows(@secret)

  // Every answer so far has followed its guide's pattern.
  claim @secret.fits(@visit.heard)
  claim @visit.heard.size <= @visit.allowance

  // This covers any method that's added later, too.
  claim every method {
    @secret == old @secret
      and @visit.fork == old @visit.fork
      and @visit.allowance == old @visit.allowance
  }

// A case as it's saved. Any module can ask for one, so its fields have to stay private.
pub type SavedCase { visit: Visit, secret: World }

pub SavedCase is Bytes

// A saved case is checked again as it's read.
pub Case is StandIn {
  fn stand_in(self) -> SavedCase { SavedCase { visit: @visit, secret: @secret } }

  fn from_stand_in(take saved: SavedCase) -> Case? {
    SavedCase { visit, secret } = saved
    if visit.heard.size > visit.allowance or not secret.fits(visit.heard) { return none }
    plan = try solver.best_plan(visit.fork, [], visit.allowance)
    _ = try Case.checked(visit.fork, visit.allowance, plan, secret)
    Case { visit, secret }
  }
}

// The checks above refuse no real case, and change nothing in one.
pub proof fn reads_back(case: Case) { claim Case.from_stand_in(case.stand_in()) == case }

// The secret, for other modules' claims. Code can't call a spec function.
pub spec fn Case.world(self) -> World { @secret }

pub type Refusal = no_questions_left | cannot_be_asked

// A wrong turn gives nothing else away.
pub type Outcome = safe(cast: [Pattern; 4]) | wrong

// Returns none unless `plan` shows that the case is fair, and the fork allows `secret`.
pub fn Case.checked(fork: Fork, allowance: Size, plan: Plan, secret: World) -> Case? {
  claim (result is not none) == (fork.allows(secret) and plan.is_sure(fork, [], allowance))
  claim if result is some(case) {
    case.visit == Visit { fork, allowance, heard: [] } and case.secret == secret
  }

  if not fork.allows(secret) or not plan.never_fails(fork, allowance) { return none }
  Case { visit: Visit { fork, allowance, heard: [] }, secret }
}

pub fn Case.ask(edit self, question: Question) {
  claim succeeds == ((old @visit.heard).size < @visit.allowance and @visit.fork.can_ask(question))
  claim if fails { @visit.heard == old @visit.heard }
  claim if succeeds {
    @visit.heard == old @visit.heard + [Exchange { question, said: true }]
      or @visit.heard == old @visit.heard + [Exchange { question, said: false }]
  }

  if @visit.questions_left() == 0 { fail Refusal.no_questions_left }
  if not @visit.fork.can_ask(question) { fail Refusal.cannot_be_asked }
  said = @secret.reply(@secret.recall(@visit.heard), question)
  @visit.heard.push(Exchange { question, said })
}

pub fn Case.walk(self, route: Route) -> Outcome {
  claim (result is :safe(_)) == (route == @secret.safe)
  claim if result is :safe(cast) { cast == @secret.cast }

  // A traveler who has ruled out every other path is never punished for it.
  claim if @visit.fork.open_routes(@visit.heard) == [route] { result is :safe(_) }

  if route == @secret.safe { :safe(@secret.cast) } else { :wrong }
}

// Plays a sure plan as the traveler would, and returns the path that it ends at. The game never
// calls this. It's here to prove that a fair case can be won through `ask`, with no luck.
pub fn Case.follow(edit self, plan: Plan) -> Route {
  proved require plan.is_sure(@visit.fork, @visit.heard, @visit.questions_left())
  claim succeeds and result == @secret.safe and @visit.fork.open_routes(@visit.heard) == [result]

  match plan {
    :go(route) => {
      // The real world fits the answers, and the plan is right in every world that does.
      prove route == @secret.safe
      prove every open in @visit.fork.open_routes(@visit.heard) { open == route }
      route
    }
    :ask(question, if_yes, if_no) => {
      @ask(question)
      said = @visit.heard[@visit.heard.size - 1].said
      next = if said { if_yes } else { if_no }

      // Each world that still fits gave this answer, so the rest of the plan is right in it.
      prove next.is_sure(@visit.fork, @visit.heard, @visit.questions_left())
      @follow(next)
    }
  }
}
