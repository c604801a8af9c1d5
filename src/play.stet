// One case in play, from the first key to the explanation. A journey has one, and so does practice.
import ./case { Case, Outcome }
import ./debrief
import ./desk { Desk, DeskAction }
import ./fork { Visit }
import ./guides { Exchange, Route }
import ./notebook { Notebook }
import ./page { Page }
import ./solver { Plan }
import ./stakes { Crossing, Stakes }
import ./words { Names }

pub type Play {
  pub readonly names: Names,
  pub readonly case: Case,
  pub readonly was_nudged: Bool = false,
  pub readonly desk: Desk = Desk.new(),
  // It's none until a path has been walked. It takes a search to write, so it's kept and not worked
  // out for each frame.
  pub readonly explanation: Page? = none,
}
  // The secret stays put, and a nudge isn't forgotten.
  claim every pub method {
    @case.world() == (old @case).world()
      and @names == old @names
      and (@was_nudged or not old @was_nudged)
  }

pub fn Play.new(names: Names, take case: Case) -> Play { Play { names, case } }

// The case as a save left it.
pub fn Play.resumed(
  names: Names,
  take case: Case,
  was_nudged: Bool,
  take notebook: Notebook,
) -> Play {
  var desk = Desk.new()
  desk.notebook = notebook
  Play { names, case, was_nudged, desk }
}

// Whether there has been a question, a nudge or a walk.
pub fn Play.is_tried(self) -> Bool {
  @was_nudged or not @case.visit.heard.is_empty() or @explanation is not none
}

// How the fork is passed by someone who takes its safe path now.
pub fn Play.crossing(self, safe: Route) -> Crossing {
  is_certain = @case.visit.fork.open_routes(@case.visit.heard) == [safe]
  if not is_certain { :lucky } else if @was_nudged { :nudged } else { :reasoned }
}

// All that a fork's screen is drawn from. It leaves out the case and the seed, since either would
// lead to the secret.
pub data Sight { visit: Visit, names: Names, stakes: Stakes, desk: Desk, warning: Text? }

pub fn Play.sight(self, take stakes: Stakes, warning: Text?) -> Sight {
  Sight { visit: @case.visit, names: @names, stakes, desk: @desk, warning }
}

// What one key does at a fork. `confirm` asks the question or walks the path that's in the draft.
pub type Action = nudge | confirm | at_desk(DeskAction)

pub data Walk { route: Route, outcome: Outcome }

// Returns the walk, if the action made one. What that wins or loses is up to the caller.
pub fn Play.act(edit self, action: Action, stakes: Stakes) -> Walk? uses nothing {
  require @explanation is none
  claim @follows_from(old self, action)

  @desk.dismiss_notice()
  match action {
    :nudge => @nudge()
    :confirm => return @confirm(stakes)
    :at_desk(it) => @desk.act(it, @case.visit)
  }

  none
}

fn Play.nudge(edit self) {
  visit = @case.visit
  plan = solver.best_plan(visit.fork, visit.heard, visit.questions_left())
  @desk.suggest(plan)
  if plan is not none { @was_nudged = true }
}

fn Play.confirm(edit self, stakes: Stakes) -> Walk? {
  match @desk.draft {
    :ready(question) => {
      @case.ask(question) catch _ { panic("a draft can always be asked") }
      @desk.clear()
      none
    }
    :facing(route) => {
      walk = Walk { route, outcome: @case.walk(route) }
      @explain(walk, stakes)
      @desk.clear()
      walk
    }
    :empty | :addressed(_) | :about(_, _) | :leaving => none
  }
}

// A save doesn't hold the explanation, so a journey that's resumed has it written again.
pub fn Play.explain(edit self, walk: Walk, stakes: Stakes) {
  Walk { route, outcome } = walk
  @explanation = match outcome {
    :safe(cast) => debrief.right_turn(@case.visit, @names, route, cast, @crossing(route), stakes)
    :wrong => debrief.wrong_turn(@case.visit, @names, route, stakes)
  }
}

// The rules for one action. Whatever holds a Play claims them too, so they're true of the whole
// game.
pub spec fn Play.follows_from(self, before: Play, action: Action) -> Bool {
  @is_answered_fairly(before, action)
    and @is_nudged_fairly(before, action)
    and (@explanation is not none) == (before.route_walked_by(action) is not none)
}

pub spec fn Play.route_walked_by(self, action: Action) -> Route? {
  if action is :confirm and @desk.draft is :facing(route) { route } else { none }
}

// A question that's confirmed gets its guide's answer, and nothing else uses one up.
spec fn Play.is_answered_fairly(self, before: Play, action: Action) -> Bool {
  if action is :confirm and before.desk.draft is :ready(question) {
    was = before.case.visit
    world = before.case.world()
    said = world.reply(world.recall(was.heard), question)
    @case.visit.heard == was.heard + [Exchange { question, said }]
      and @case.visit.fork == was.fork
      and @case.visit.allowance == was.allowance
      and @case.world() == world
  } else {
    @case == before.case
  }
}

// A nudge suggests the first step of a sure plan, and is paid for. If there's none, it's free.
spec fn Play.is_nudged_fairly(self, before: Play, action: Action) -> Bool {
  visit = before.case.visit
  has_way = any plan: Plan {
    plan.is_sure(visit.fork, visit.heard, visit.questions_left())
  }

  if action is not :nudge {
    @was_nudged == before.was_nudged
  } else if not has_way {
    @was_nudged == before.was_nudged and @desk.draft == before.desk.draft
  } else {
    @was_nudged and any plan: Plan {
      plan.is_sure(visit.fork, visit.heard, visit.questions_left()) and match plan {
        :ask(question, _, _) => @desk.draft == :ready(question)
        :go(route) => @desk.draft == :facing(route)
      }
    }
  }
}
