// What the traveler is told after walking a path.
import ./explain { Finding, Objection }
import ./fork { Fork, Visit }
import ./guides { Pattern, Route, other_times }
import ./ink { bad, faint, good, run, strong }
import ./page { Page }
import ./places
import ./stakes { Crossing, Stakes }
import ./words { Names }

table reward(stakes: Stakes, crossing: Crossing) -> Str {
  :journey(_) | :reasoned => "★ Your answers proved it, and that earns a star."
  :journey(_) | :nudged   => "Your answers proved it. You had a nudge, so there's no star."
  :journey(_) | :lucky    => "That was luck, so there's no star."
  :practice   | :reasoned => "Your answers proved it, and that goes in your tally."
  :practice   | :nudged   => "Your answers settled it. You had a nudge, so it doesn't count as proved."
  :practice   | :lucky    => "That was luck, so it doesn't count as proved."
}

// This isn't given the secret, so it says the same in every world that fits the answers.
pub fn wrong_turn(visit: Visit, names: Names, taken: Route, stakes: Stakes) -> Page {
  var page = Page.new()
  page.add("A wrong turn: {names.route(taken)} was not the way.", bad)
  page.add(
    places.place(names.stage).mishap
      + if stakes is :journey(_) { " You lose a lantern." } else { "" }
  )
  page.begin(verdict(visit, names, taken), strong)
  add_hindsight(edit page, visit, names)
  add_record(edit page, visit, names)
  add_findings(edit page, visit, names, [taken] + other_routes(visit, taken))
  page
}

pub fn right_turn(
  visit: Visit,
  names: Names,
  taken: Route,
  cast: [Pattern; 4],
  crossing: Crossing,
  stakes: Stakes,
) -> Page {
  var page = Page.new()
  page.add("You take {names.route(taken)}, and it's safe.", good)
  match crossing {
    :reasoned => page.add(reward(stakes, crossing), ink.gold)
    :nudged => page.add(reward(stakes, crossing))
    :lucky => {
      page.add("{reward(stakes, crossing)} {what_fitted(visit, names)}")
      add_hindsight(edit page, visit, names)
    }
  }

  page.begin("The guides call after you, and own up: {describe(cast, visit.fork, names)}.")
  add_record(edit page, visit, names)
  add_findings(edit page, visit, names, other_routes(visit, taken))
  page
}

fn other_routes(visit: Visit, taken: Route) -> List<Route> {
  visit.fork.routes().filter(route => route != taken)
}

fn verdict(visit: Visit, names: Names, taken: Route) -> Text {
  open = visit.fork.open_routes(visit.heard)
  if open.has(taken) {
    "The answers left the matter open, so you couldn't have known from them. {what_fitted(visit, names)}"
  } else if open is [only] {
    "The answers had settled it: only {names.route(only)} could be safe."
  } else {
    "The answers had ruled out {names.route(taken)}, but they left the matter open. {what_fitted(visit, names)}"
  }
}

fn what_fitted(visit: Visit, names: Names) -> Text {
  open = visit.fork.open_routes(visit.heard).map(route => names.route(route))
  "For all you had heard, {words.series(open, "or")} could have been the safe one."
}

fn add_hindsight(edit page: Page, visit: Visit, names: Names) {
  (count, question) = explain.last_sure_chance(visit) else return
  wording = "“{names.question(question)}”"
  page.begin(
    if count == visit.heard.size {
      "You still had enough questions to make sure, beginning with {wording}"
    } else {
      "After #{count + 1}, no questioning was sure to settle it in time. A sure way would have been to ask {wording} in its place."
    }
  )
}

fn add_record(edit page: Page, visit: Visit, names: Names) {
  page.begin("What was posted, and what you heard", faint)
  for pattern in visit.fork.posted {
    page.add_runs("  ", [run(pattern.title.pad_end(9), strong), run(pattern.rule)])
    if pattern.has_other_times() { page.add_runs("  ", [run(" ".repeat(9)), run(other_times)]) }
  }

  if visit.heard.is_empty() { page.add_runs("  ", [run("You asked nothing.")]) }
  for at, exchange in visit.heard {
    question = run(names.question(exchange.question), ink.of_guide(exchange.question.to))
    page.add_runs("  #{at + 1} ", [question, run(" {words.answer(exchange.said)}.", strong)])
  }
}

fn add_findings(edit page: Page, visit: Visit, names: Names, routes: [Route]) {
  findings = routes.map(route => explain.finding(visit, route))

  // The guides that a step supposes might not have given the answers before it.
  if findings.any(it => it is :ruled_out(steps) and steps.any(step => step.at > 0)) {
    page.begin("Each step takes the earlier answers as you heard them.")
  }

  for at, route in routes { add_finding(edit page, visit, names, route, findings[at]) }
}

fn add_finding(edit page: Page, visit: Visit, names: Names, route: Route, finding: Finding) {
  match finding {
    :could_be_safe(example) => {
      page.begin("The answers fit {names.route(route)} being safe.", strong)
      page.add_bullet("For example, suppose {describe(example.cast, visit.fork, names)}.")
    }
    :ruled_out(objections) => {
      page.begin("The answers rule out {names.route(route)}. Suppose it were safe:", strong)
      for objection in objections { page.add_bullet(argue(objection, visit, names)) }
    }
  }
}

fn describe(cast: [Pattern; 4], fork: Fork, names: Names) -> Text {
  roles = fork.guides().map(guide => "{names.guide(guide)} is {words.role(cast[Int(guide)])}")
  words.series(roles, "and")
}

fn argue(objection: Objection, visit: Visit, names: Names) -> Text {
  suppositions = objection.supposing.map(it => {
    roles = it.patterns.map(pattern => words.role(pattern))
    "{names.guide(it.guide)} were {words.series(roles, "or")}"
  })

  condition: Text = if suppositions.is_empty() {
    "No matter who follows which pattern"
  } else {
    "If {suppositions.join(", and ")}"
  }

  exchange = visit.heard[objection.at]
  act = if objection.would_lie { "lied" } else { "told the truth" }
  outcome = "would have {act} at #{objection.at + 1} and said {words.answer(not exchange.said)}"
  "{condition}, {names.guide(exchange.question.to)} {outcome}."
}
