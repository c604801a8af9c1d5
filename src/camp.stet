// The camp, where a journey can be left for practice. It's given neither a case nor a journey's
// seed.
import ./climb { Stage }
import ./guides { Pattern }
import ./ink { bad, faint, gold, plain, run, strong }
import ./journey { Score }
import ./page { Page }
import ./places
import ./practice { Tallies }
import ./stakes { Progress, count_stars }
import ./words

// Where the journey has got to, or how it ended.
pub type Standing = on_the_way | crossed | stranded

// All that the camp is drawn from. `offered_seed` is an island that the player asked for by number,
// and `refused` is a stage that was asked for and has no fair case with the `pick`.
pub data Camp {
  standing: Standing,
  progress: Progress,
  best: Score?,
  tallies: Tallies,
  offered_seed: Int?,
  pick: Pattern?,
  refused: Stage?,
}

pub fn Camp.page(self) -> Page {
  var page = Page.new()
  page.add("THE CAMP", gold)
  page.add("")
  page.add_runs("Your journey  ", [run(@journey_summary(), strong)])
  best = @best.map(score => describe(score)) else "None has reached the ship yet."
  page.add_runs("Best journey  ", [run(best)])
  if @offered_seed is some(seed) { page.begin("j will start island {seed}.", gold) }
  page.begin("Practice any fork, with nothing at stake")
  for at, stage in Stage.all {
    tally = @tallies[at]
    page.add_runs("  ", [
      run("{at + 1} ", gold),
      run(places.place(stage).title.pad_end(20), strong),
      run(stage.debut.title.pad_end(11)),
      run("proved {tally.proved} of {tally.tried}", if tally.tried == 0 { faint } else { plain }),
    ])
  }

  @add_patterns(edit page)
  page
}

// With an offer and a refusal, the last of these rows is the last that fits at 80 by 24.
fn Camp.add_patterns(self, edit page: Page) {
  hint: Text = if @pick is some(pick) {
    "Each practice case posts it. Press {pick.key} again to clear it."
  } else {
    "Press a pattern's letter to meet it in each practice case."
  }

  page.add("")
  page.add_runs("", [
    run("Picked: {@pick?.title else "none"}".pad_end(18), strong),
    run(hint, faint),
  ])
  for row in Pattern.all.chunks(5) {
    page.add_runs("  ", row.flat_map(pattern => {
      [
        run("{pattern.key} ", gold),
        run(pattern.title.pad_end(12), if pattern == @pick { gold } else { plain }),
      ]
    }))
  }

  if @refused is some(stage) and @pick is some(pick) {
    page.add(
      "Fork {Int(stage) + 1} has no case with {words.role(pick)} that can be solved without luck.",
      bad,
    )
  }
}

fn Camp.journey_summary(self) -> Text {
  stage = @progress.stage
  fork = "fork {Int(stage) + 1} of {Stage.all.size}"
  star_count = count_stars(@progress.crossings)
  score = describe(Score { stars: star_count, lanterns: @progress.lanterns })
  match @standing {
    :on_the_way => "{places.place(stage).title}, {fork}, with {score}"
    :crossed => "You reached the ship with {score}"
    :stranded => "Your last lantern went out at {fork}, with {stars(star_count)}"
  }
}

fn stars(count: Int) -> Text { count.with_noun("star", "stars") }

fn describe(score: Score) -> Text {
  "{stars(score.stars)} and {score.lanterns.with_noun("lantern", "lanterns")}"
}
