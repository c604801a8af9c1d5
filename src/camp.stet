// The camp, where a journey can be left for practice. It's given neither a case nor a journey's
// seed.
import ./climb { Stage }
import ./ink { faint, gold, plain, run, strong }
import ./journey { Progress, Score }
import ./page { Page }
import ./places
import ./practice { Tallies }

// Where the journey has got to, or how it ended.
pub type Standing = on_the_way | crossed | stranded

// All that the camp is drawn from. `offered_seed` is an island that the player asked for by number.
pub data Camp {
  standing: Standing,
  progress: Progress,
  best: Score?,
  tallies: Tallies,
  offered_seed: Int?,
}

pub fn Camp.page(self) -> Page {
  var page = Page.new()
  page.add("THE CAMP", gold)
  page.add("")
  page.add_runs("Your journey  ", [run(@journey_summary(), strong)])
  best = @best.map(score => describe(score)) else "None has reached the ship yet."
  page.add_runs("Best journey  ", [run(best)])
  if @offered_seed is some(seed) { page.begin("j will start island {seed}.", gold) }
  page.begin("Practice any fork, with nothing at stake")
  for at, stage in Stage.all {
    tally = @tallies[at]
    page.add_runs("  ", [
      run("{at + 1} ", gold),
      run(places.place(stage).title.pad_end(20), strong),
      run(stage.debut.title.pad_end(11)),
      run("proved {tally.proved} of {tally.tried}", if tally.tried == 0 { faint } else { plain }),
    ])
  }

  page
}

fn Camp.journey_summary(self) -> Text {
  stage = @progress.stage
  fork = "fork {Int(stage) + 1} of {Stage.all.size}"
  score = describe(Score { stars: @progress.stars, lanterns: @progress.lanterns })
  match @standing {
    :on_the_way => "{places.place(stage).title}, {fork}, with {score}"
    :crossed => "You reached the ship with {score}"
    :stranded => "Your last lantern went out at {fork}, with {stars(@progress.stars)}"
  }
}

fn stars(count: Int) -> Text { count.with_noun("star", "stars") }

fn describe(score: Score) -> Text {
  "{stars(score.stars)} and {score.lanterns.with_noun("lantern", "lanterns")}"
}
