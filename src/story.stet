// The pages that open and close a journey.
import ./climb { Stage }
import ./ink { faint, gold, run, strong }
import ./journey { Journey, max_lanterns }
import ./page { Page }
import ./places

pub fn help() -> Page {
  var page = Page.new()
  page.add("ISLAND OF LYING GUIDES", gold)
  page.begin(
    "Your ship waits on the far shore, {Stage.all.size} forks away. At each, one path is safe. The guides "
      + "know which, and they know each other. Each follows a different one of the posted patterns, "
      + "counting from your first question at that fork. You aren't told who follows which, and "
      + "their manners are no clue."
  )
  page.begin(
    "You have only so many questions, but careful ones are always enough. Prove a path safe "
      + "before you take it, and you earn a star. A wrong turn costs a lantern."
  )
  page.add("")
  add_keys(edit page, "a 1 Enter", "Ask guide A: “Is path 1 safe?”")
  add_keys(
    edit page,
    "a b 1 Enter",
    "Ask guide A: “Would B say path 1 is safe?” This means what B would say if you asked B right now instead. It isn't one of B's answers.",
  )
  add_keys(edit page, "a b l Enter", "Ask guide A: “Is B the Liar?” Each pattern has its letter.")
  add_keys(edit page, "g 1 Enter", "Go down path 1.")
  add_keys(edit page, "Backspace Esc", "Take back the last key, or all of them.")
  add_keys(edit page, "Arrows Space x", "Move in the notebook, change a mark, or cross out.")
  add_keys(edit page, "n", "Get a nudge toward a sure question, and give up the star.")
  add_keys(edit page, "Tab", "Go to the camp, to practice any fork. It costs nothing.")
  add_keys(edit page, "?", "Show this page.")
  page
}

fn add_keys(edit page: Page, keys: Str, meaning: Str) {
  page.add_runs("  {keys.pad_end(16)}", [run(meaning)])
}

fn farewell(journey: Journey) -> Str {
  match journey.stars() {
    0..=2 if journey.crossings.has(:lucky) => {
      "The guides are already calling you the luckiest fool they ever met."
    }
    0..=2 => "The guides suspect that somebody was whispering in your ear."
    3..=5 => "The guides agree that you did well. Some of them mean it."
    9 if journey.lanterns == max_lanterns => {
      "Not one step was a guess. For once, the guides have nothing to say."
    }
    else => "The guides have asked for harder patterns before you come again."
  }
}

pub fn ending(journey: Journey) -> Page {
  var page = Page.new()
  if journey.phase == :crossed {
    page.add("You've crossed the island, and your ship is still there.", ink.good)
    page.add(farewell(journey))
  } else {
    page.add("Your last lantern goes out.", ink.bad)
    page.add("In time you learn a pattern of your own, and settle down at a fork as a guide.")
  }

  page.begin("{journey.stars()} of {Stage.all.size} stars", strong)
  for at, crossing in journey.crossings {
    title = run(places.place(Stage.all[at]).title.pad_end(19))
    page.add_runs("  ", [
      title,
      run(crossing.name, if crossing == :reasoned { gold } else { faint }),
    ])
  }

  page.begin("To play this island again, start with --seed {journey.seed}.", faint)
  page
}
