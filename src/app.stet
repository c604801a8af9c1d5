// The state of the interface, and what the player can do to it.
import ./camp { Camp, Standing }
import ./debrief
import ./desk { Desk }
import ./guides { Route }
import ./journey { Journey, Score }
import ./page { Page }
import ./play { Sight }
import ./practice { Practice }
import ./save { Save }
import ./solver { Plan }

// A seed that's picked at random is short enough to pass on to a friend.
fn random_seed() -> Int { Random.below(1_000_000) }

pub type App {
  pub is_reading_help: Bool = false,
  pub is_confirming_quit: Bool = false,
  // Whether a save has worked since `q` last asked, so that its warning was taken back.
  pub has_saved_since_asking: Bool = false,
  // Why the latest save failed, if it did.
  pub save_problem: Text? = none,
  pub is_at_camp: Bool = false,
  pub is_confirming_new_journey: Bool = false,
  // The island of the next new journey, if that isn't to be random.
  pub readonly offered_seed: Int? = none,
  pub readonly best: Score? = none,
  // It's done at the camp, and only the camp's screen shows it.
  pub practice: Practice,
  pub readonly journey: Journey,
  pub desk: Desk = Desk.new(),
  // This takes a search to write, so it's kept and not worked out for each frame.
  pub readonly debrief: Page = Page.new(),
}
  claim every pub method except [move_on, start_journey] {
    @journey.case.world() == (old @journey.case).world()
  }

  // Putting a question together costs nothing, and nor does making camp.
  claim every pub method except [confirm, nudge, move_on, start_journey] {
    identical(@journey, old @journey)
  }

  // The best journey is never forgotten, or replaced by a worse one.
  claim every pub method except [confirm] { @best == old @best }
  claim every pub method {
    if old @best is some(before) {
      @best is some(after)
        and after.stars >= before.stars
        and (after.stars > before.stars or after.lanterns >= before.lanterns)
    }
  }

pub fn App.new(seed: Int) -> App {
  App { journey: Journey.new(seed), practice: Practice.new(seed) }
}

pub fn App.saved(self) -> Save {
  claim identical(result.journey, @journey) and identical(result.notebook, @desk.notebook)
  claim result.best == @best and result.tallies == @practice.tallies

  Save {
    journey: @journey,
    notebook: @desk.notebook,
    best: @best,
    tallies: @practice.tallies,
    practice_rng: @practice.rng,
  }
}

// The game at the camp, with all that was saved.
pub fn App.resumed(save: Save) -> App {
  var desk = Desk.new()
  desk.notebook = save.notebook
  App {
    is_at_camp: true,
    best: save.best,
    practice: Practice.resumed(save.tallies, save.practice_rng),
    journey: save.journey,
    desk,
    debrief: explanation(save.journey),
  }
}

// The game as it opens, given the save and the `--seed`, if there are any.
pub fn App.launch(save: Save?, seed: Int?) -> App {
  // Only `--seed` replaces a saved journey, and never one that's under way.
  claim if save is some(kept) {
    result.best == kept.best
      and result.practice.tallies == kept.tallies
      and if seed is none or kept.journey.is_under_way() {
        result.is_at_camp
          and identical(result.journey, kept.journey)
          and identical(result.desk.notebook, kept.notebook)
      }
  }

  found = save else {
    // Without `--seed`, practice has a seed of its own, so it's no clue to the island's.
    return App {
      is_reading_help: true,
      practice: Practice.new(seed else random_seed()),
      journey: Journey.new(seed else random_seed()),
    }
  }

  var app = App.resumed(found)
  app.offered_seed = seed
  if seed is not none and not app.journey.is_under_way() {
    app.start_journey()
    app.is_reading_help = true
  }

  app
}

pub fn App.warning(self) -> Text? {
  @save_problem.map(why => "The game isn't being saved: {why}")
}

// Whether the game isn't being saved, and has been played.
pub fn App.is_at_risk(self) -> Bool {
  has_journeyed = @journey.is_under_way() or @journey.phase is :crossed | :stranded
  has_records = @best is not none or @practice.tallies.any(tally => tally.tried > 0)
  @save_problem is not none and (has_journeyed or has_records)
}

pub fn App.sight(self) -> Sight {
  Sight {
    visit: @journey.case.visit,
    names: @journey.names,
    stakes: @journey.stakes(),
    desk: @desk,
    warning: @warning(),
  }
}

pub fn App.camp(self) -> Camp {
  standing: Standing = match @journey.phase {
    :questioning | :walked(_, _) => :on_the_way
    :crossed => :crossed
    :stranded => :stranded
  }

  Camp {
    standing,
    progress: @journey.progress(),
    best: @best,
    tallies: @practice.tallies,
    offered_seed: @offered_seed,
    pick: @practice.pick,
    refused: @practice.refused,
  }
}

pub fn App.make_camp(edit self) {
  @is_reading_help = false
  @is_at_camp = true
  @practice.leave()
}

// Gives up the journey, and goes to the first fork of a new one.
pub fn App.start_journey(edit self) {
  claim @practice.pick == old @practice.pick

  journey = Journey.new(@offered_seed else random_seed())
  self = App { journey, best: @best, practice: @practice, save_problem: @save_problem }
}

// Puts the next step of a sure plan in the draft, for the player to take or leave.
pub fn App.nudge(edit self) {
  claim @journey.case == old @journey.case

  // Whatever it suggests is the first step of a sure plan, and has been paid for.
  claim if @desk.draft != old @desk.draft or @journey.was_nudged != old @journey.was_nudged {
    @journey.was_nudged and any plan: Plan {
      visit = @journey.case.visit
      plan.is_sure(visit.fork, visit.heard, visit.questions_left()) and match plan {
        :ask(question, _, _) => @desk.draft == :ready(question)
        :go(route) => @desk.draft == :facing(route)
      }
    }
  }

  @desk.suggest(@journey.nudge())
}

pub fn App.confirm(edit self) {
  spec before = old @journey.case.visit.heard
  claim match old @desk.draft {
    :ready(question) => {
      heard = @journey.case.visit.heard
      heard.size == before.size + 1
        and heard[..before.size] == before
        and heard[before.size].question == question
    }
    :facing(route) => @journey.phase is :walked(taken, _) and taken == route
    :empty | :addressed(_) | :about(_, _) | :leaving => identical(@journey, old @journey)
  }

  // Only a journey that has just passed its last fork becomes the best, and none better is missed.
  claim if old @desk.draft is :facing(_) and @journey.crossings.size == 9 {
    stars = @journey.stars()
    @best is some(best)
      and (@best == old @best or (best.stars == stars and best.lanterns == @journey.lanterns))
      and (best.stars > stars or (best.stars == stars and best.lanterns >= @journey.lanterns))
  } else {
    @best == old @best
  }

  // A wrong turn is explained from this fork's transcript and the path taken, and nothing else.
  claim if old @desk.draft is :facing(route) and @journey.phase is :walked(_, :wrong) {
    if debrief.wrong_turn(
      @journey.case.visit,
      @journey.names,
      route,
      @journey.stakes(),
    ) returns page {
      identical(@debrief, page)
    }
  }

  match @desk.draft {
    :ready(question) => @journey.ask(question) catch _ { panic("a draft can always be asked") }
    :facing(route) => @walk(route)
    :empty | :addressed(_) | :about(_, _) | :leaving => return
  }

  @desk.clear()
}

fn App.walk(edit self, route: Route) {
  @journey.walk(route)
  if @journey.score() is some(score) and (@best.map(best => score.beats(best)) else true) {
    @best = score
  }

  @debrief = explanation(@journey)
}

// It's blank unless a path has just been walked.
fn explanation(journey: Journey) -> Page {
  :walked(route, outcome) = journey.phase else return Page.new()
  visit = journey.case.visit
  if outcome is :safe(cast) {
    crossing = journey.crossings[Int(journey.stage())]
    debrief.right_turn(visit, journey.names, route, cast, crossing, journey.stakes())
  } else {
    debrief.wrong_turn(visit, journey.names, route, journey.stakes())
  }
}

pub fn App.move_on(edit self) {
  @journey.move_on()
  @desk = Desk.new()
}
