// The state of the interface, and what the player can do to it.
part quit

import ./camp { Camp, Standing }
import ./debrief
import ./journey { Journey, Score }
import ./play { Action, Sight }
import ./practice { Practice }
import ./save { Save }

// A seed that's picked at random is short enough to pass on to a friend.
fn random_seed() -> Int { Random.below(1_000_000) }

// Practice is done at the camp, and so is `j`'s question about giving up the journey.
pub type Screen = journey | camp | new_journey_question

pub type App {
  // The help covers the screen, and `q`'s question covers both. Closing one shows what was below.
  pub screen: Screen = :journey,
  pub is_reading_help: Bool = false,
  pub readonly quit_question: QuitQuestion = :closed,
  // Why the latest save failed, if it did.
  pub readonly save_problem: Text? = none,
  // The island of the next new journey, if that isn't to be random.
  pub readonly offered_seed: Int? = none,
  pub readonly best: Score? = none,
  pub practice: Practice,
  pub readonly journey: Journey,
}
  claim every pub method except [move_on, start_journey] {
    @journey.play.case.world() == (old @journey.play.case).world()
  }

  // Making camp costs nothing.
  claim every pub method except [act, move_on, start_journey] { identical(@journey, old @journey) }

  // The best journey is never forgotten, or replaced by a worse one.
  claim every pub method except [act] { @best == old @best }
  claim every pub method {
    if old @best is some(before) {
      @best is some(after)
        and after.stars >= before.stars
        and (after.stars > before.stars or after.lanterns >= before.lanterns)
    }
  }

pub fn App.new(seed: Int) -> App {
  App { journey: Journey.new(seed), practice: Practice.new(seed) }
}

pub fn App.saved(self) -> Save {
  claim @journey.is_saved_as(result.journey)
    and identical(result.notebook, @journey.play.desk.notebook)
  claim result.best == @best and result.tallies == @practice.tallies

  Save {
    journey: @journey.saved(),
    notebook: @journey.play.desk.notebook,
    best: @best,
    tallies: @practice.tallies,
    practice_rng: @practice.rng,
  }
}

// The game at the camp, with all that was saved.
pub fn App.resumed(save: Save) -> App {
  App {
    screen: :camp,
    best: save.best,
    practice: Practice.resumed(save.tallies, save.practice_rng),
    journey: Journey.resumed(save.journey, save.notebook),
  }
}

// The game as it opens, given the save and the `--seed`, if there are any.
pub fn App.launch(save: Save?, seed: Int?) -> App {
  // Only `--seed` replaces a saved journey, and never one that's under way.
  claim if save is some(kept) {
    result.best == kept.best
      and result.practice.tallies == kept.tallies
      and if seed is none or kept.journey.is_under_way() {
        result.screen == :camp
          and result.journey.is_saved_as(kept.journey)
          and identical(result.journey.play.desk.notebook, kept.notebook)
      }
  }

  found = save else {
    // Without `--seed`, practice has a seed of its own, so it's no clue to the island's.
    return App {
      is_reading_help: true,
      practice: Practice.new(seed else random_seed()),
      journey: Journey.new(seed else random_seed()),
    }
  }

  var app = App.resumed(found)
  app.offered_seed = seed
  if seed is not none and not app.journey.is_under_way() {
    app.start_journey()
    app.is_reading_help = true
  }

  app
}

pub fn App.warning(self) -> Text? {
  @save_problem.map(why => "The game isn't being saved: {why}")
}

pub fn App.sight(self) -> Sight { @journey.play.sight(@journey.stakes(), @warning()) }

pub fn App.camp(self) -> Camp {
  standing: Standing = match @journey.phase {
    :questioning | :walked(_, _) => :on_the_way
    :crossed => :crossed
    :stranded => :stranded
  }

  Camp {
    standing,
    progress: @journey.progress(),
    best: @best,
    tallies: @practice.tallies,
    offered_seed: @offered_seed,
    pick: @practice.pick,
    refused: @practice.refused,
  }
}

pub fn App.make_camp(edit self) {
  @is_reading_help = false
  if @screen == :journey { @screen = :camp }
  @practice.leave()
}

// Gives up the journey, and goes to the first fork of a new one.
pub fn App.start_journey(edit self) {
  claim @practice.pick == old @practice.pick

  @journey = Journey.new(@offered_seed else random_seed())
  @offered_seed = none
  @screen = :journey
}

// Acts at the journey's fork.
pub fn App.act(edit self, action: Action) uses nothing {
  spec before = old @journey.play
  spec walked = before.route_walked_by(action)
  claim @journey.play.follows_from(before, action)

  // Putting a question together costs nothing.
  claim if walked is some(route) {
    @journey.phase is :walked(taken, _) and taken == route
  } else {
    @journey.differs_only_in_play(old @journey)
  }

  // Only a journey that has just passed its last fork becomes the best, and none better is missed.
  claim if walked is not none and @journey.crossings.size == 9 {
    stars = @journey.stars()
    @best is some(best)
      and (@best == old @best or (best.stars == stars and best.lanterns == @journey.lanterns))
      and (best.stars > stars or (best.stars == stars and best.lanterns >= @journey.lanterns))
  } else {
    @best == old @best
  }

  // A wrong turn is explained from this fork's transcript and the path taken, and nothing else.
  claim if walked is some(route) and @journey.phase is :walked(_, :wrong) {
    if debrief.wrong_turn(
      before.case.visit,
      before.names,
      route,
      (old @journey).stakes(),
    ) returns page {
      @journey.play.explanation is some(shown) and identical(shown, page)
    }
  }

  @journey.act(action)
  if @journey.score() is some(score) and (@best.map(best => score.beats(best)) else true) {
    @best = score
  }
}

pub fn App.move_on(edit self) { @journey.move_on() }
