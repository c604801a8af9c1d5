// Reads an explanation back, as the player would, and holds each sentence against the model. A line
// that it doesn't know fails the test, so nothing can be said that isn't checked.
import random { Rng }
import ./climb { Stage }
import ./debrief
import ./explain
import ./fork { Fork, Visit }
import ./guides { Guide, Pattern, Question, Route, World }
import ./model
import ./people { Party }
import ./places
import ./stakes { on_a_journey }
import ./words { Names }

// `open` is the paths that the model can't rule out, and `lines` is what's left to read.
data Reader {
  visit: Visit,
  names: Names,
  open: List<Route>,
  lines: List<Text>,
  // Unless the page says to take the answers as heard, a step is checked by replaying the talk.
  takes_as_heard: Bool = false,
}

fn Reader.new(visit: Visit, names: Names, text: Str) -> Reader {
  fitting = model.worlds(visit.fork).filter(world => model.fits(world, visit.heard))
  open = visit.fork.routes().filter(route => fitting.any(world => world.safe == route))
  lines = text.lines().filter(line => not line.is_blank()).map(line => "{line.trim()}")
  Reader { visit, names, open, lines }
}

fn Reader.next(edit self) -> Text { @lines.remove(0) }

fn between(text: Str, start: Str, end: Str) -> Text {
  rest = text.strip_prefix(start) else panic("“{text}” doesn't begin with “{start}”")
  rest.strip_suffix(end) else panic("“{text}” doesn't end with “{end}”")
}

fn halves(text: Str, middle: Str) -> (Text, Text) {
  (before, some(after)) = text.cut_text(middle) else panic("“{text}” lacks “{middle}”")
  (before, after)
}

// The parts of "one, two or three".
fn items(text: Str, conjunction: Str) -> List<Text> {
  text.replace(" {conjunction} ", ", ").split_text(", ").map(item => "{item}")
}

fn only<T: Copy>(found: [T]) -> T {
  expect found.size == 1
  found[0]
}

fn pattern_called(role: Str) -> Pattern {
  only(Pattern.all.filter(pattern => pattern.title == role.trim_prefix("the ")))
}

fn Reader.guide_called(self, name: Str) -> Guide {
  only(@visit.fork.guides().filter(guide => @names.guide(guide) == name))
}

fn Reader.route_called(self, name: Str) -> Route {
  only(@visit.fork.routes().filter(route => @names.route(route) == name))
}

fn Reader.question_worded(self, text: Str) -> Question {
  (asked, rest) = halves(text, ", ")
  to = @guide_called(asked)
  if rest.starts_with("would ") {
    (other, route) = halves(between(rest, "would ", " is safe?"), " say ")
    Question { to, topic: :would_call_safe(@guide_called(other), @route_called(route)) }
  } else if rest.ends_with(" safe?") {
    Question { to, topic: :is_safe(@route_called(between(rest, "is ", " safe?"))) }
  } else {
    (other, role) = halves(between(rest, "is ", "?"), " ")
    Question { to, topic: :follows(@guide_called(other), pattern_called(role)) }
  }
}

table is_yes(word: Str) -> Bool? {
  "Yes" => true
  "No"  => false
  else  => none
}

// Reads "Aria is Honest and Bea is the Liar", which has to name every guide.
fn Reader.world_described(self, safe: Route, text: Str) -> World {
  roles = items(text, "and").map(item => halves(item, " is "))
  expect roles.map(role => @guide_called(role.0)) == @visit.fork.guides()
  only(model.worlds(@visit.fork).filter(world => {
    world.safe == safe and roles.all(role => {
      world.cast[Int(@guide_called(role.0))] == pattern_called(role.1)
    })
  }))
}

fn Reader.check_open_paths(self, sentence: Str) {
  listed = between(sentence, "For all you had heard, ", " could have been the safe one.")
  expect items(listed, "or").map(name => @route_called(name)) == @open
}

fn Reader.check_verdict(edit self, taken: Route) {
  line = @next()
  if @open is [safe] {
    expect line == "The answers had settled it: only {@names.route(safe)} could be safe."
    return
  }

  (admission, rest) = halves(line, ". ")
  expect admission
    == if @open.has(taken) {
      "The answers left the matter open, so you couldn't have known from them"
    } else {
      "The answers had ruled out {@names.route(taken)}, but they left the matter open"
    }

  @check_open_paths(rest)
}

// The advice is proved, so this only checks that the words give it.
fn Reader.check_hindsight(edit self) {
  if @open.size == 1 { return }
  (count, question) = explain.last_sure_chance(@visit) else panic("the matter is open")
  line = @next()
  advice = if count == @visit.heard.size {
    between(line, "You still had enough questions to make sure, beginning with “", "”")
  } else {
    too_late = "After #{count + 1}, no questioning was sure to settle it in time."
    between(line, "{too_late} A sure way would have been to ask “", "” in its place.")
  }

  expect @question_worded(advice) == question
}

fn Reader.check_record(edit self) {
  expect @next() == "What was posted, and what you heard"
  for pattern in copy @visit.fork.posted {
    (title, rule) = halves(@next(), " ")
    expect pattern_called(title) == pattern and rule.trim() == pattern.rule
    if pattern.has_other_times() { expect @next() == "Tells the truth at all other times." }
  }

  if @visit.heard.is_empty() { expect @next() == "You asked nothing." }
  for at, exchange in copy @visit.heard {
    (question, answer) = halves(between(@next(), "#{at + 1} ", "."), "? ")
    expect @question_worded("{question}?") == exchange.question and is_yes(answer) == exchange.said
  }
}

// The page may say this only if a step has earlier answers to take.
fn Reader.check_premise(edit self) {
  if @lines.first() != "Each step takes the earlier answers as you heard them." { return }
  _ = @next()
  expect @lines.any(line => line.contains(" would have ") and not line.contains(" at #1 "))
  @takes_as_heard = true
}

// Checks one line of an argument in each of the worlds that it speaks of, and returns those.
fn Reader.check_objection(self, line: Str, worlds: [World]) -> List<World> {
  (subject, outcome) = halves(between(line, "• ", "."), " would have ")
  (condition, some(speaker)) = subject.cut_last(',') else panic("“{line}” has no condition")
  var supposed = copy worlds
  if condition != "No matter who follows which pattern" {
    for supposition in between(condition, "If ", "").split_text(", and ") {
      (name, roles) = halves(supposition, " were ")
      patterns = items(roles, "or").map(role => pattern_called(role))
      seat = Int(@guide_called(name))
      supposed.retain(world => patterns.has(world.cast[seat]))
    }
  }

  (act, rest) = halves(outcome, " at #")
  (number, answer) = halves(rest, " and said ")
  at = (number.to_int() else panic("“{number}” isn't a number")) - 1
  exchange = @visit.heard[at]
  expect @guide_called(speaker.trim()) == exchange.question.to and not supposed.is_empty()
  heard = copy @visit.heard[..at]
  for world in supposed {
    replayed = model.transcript(world, heard.map(it => it.question))
    earlier = if @takes_as_heard { heard } else { replayed }
    (said, was_true) = model.next_answer(world, earlier, exchange.question)
    expect is_yes(answer) == said and said != exchange.said
    expect act == if was_true { "told the truth" } else { "lied" }
  }

  // The page has to say so even where a replay happens to agree.
  expect at == 0 or @takes_as_heard
  supposed
}

fn Reader.check_finding(edit self, route: Route) {
  name = @names.route(route)
  if @open.has(route) {
    expect @next() == "The answers fit {name} being safe."
    example = between(@next(), "• For example, suppose ", ".")
    expect model.fits(@world_described(route, example), @visit.heard)
    return
  }

  expect @next() == "The answers rule out {name}. Suppose it were safe:"
  worlds = model.worlds(@visit.fork).filter(world => world.safe == route)
  var covered = List<World>()
  while @lines.first() is some(first) and first.starts_with("•") {
    line = @next()
    covered += @check_objection(line, worlds)
  }

  expect covered.size == worlds.size and worlds.all(world => covered.has(world))
}

fn Reader.check_other_findings(edit self, taken: Route) {
  for route in @visit.fork.routes() {
    if route != taken { @check_finding(route) }
  }

  expect @lines == []
}

fn check_wrong_turn(visit: Visit, names: Names, taken: Route) {
  var reader = Reader(visit, names, debrief.wrong_turn(visit, names, taken, on_a_journey).text())
  expect reader.next() == "A wrong turn: {names.route(taken)} was not the way."
  expect reader.next() == "{places.place(names.stage).mishap} You lose a lantern."
  reader.check_verdict(taken)
  reader.check_hindsight()
  reader.check_record()
  reader.check_premise()
  reader.check_finding(taken)
  reader.check_other_findings(taken)
}

fn check_right_turn(visit: Visit, names: Names, secret: World) {
  is_lucky = visit.fork.open_routes(visit.heard).size > 1
  page = debrief.right_turn(
    visit,
    names,
    secret.safe,
    secret.cast,
    if is_lucky { :lucky } else { :reasoned },
    on_a_journey,
  )
  var reader = Reader(visit, names, page.text())
  expect reader.next() == "You take {names.route(secret.safe)}, and it's safe."
  praise = reader.next()
  if is_lucky {
    reader.check_open_paths(between(praise, "That was luck, so there's no star. ", ""))
    reader.check_hindsight()
  } else {
    expect praise == "★ Your answers proved it, and that earns a star."
  }

  confession = between(reader.next(), "The guides call after you, and own up: ", ".")
  expect reader.world_described(secret.safe, confession) == secret
  reader.check_record()
  reader.check_premise()
  reader.check_other_findings(secret.safe)
}

// Checks every turn at the fork, after each number of some random questions.
fn check_turns(fork: Fork, names: Names, edit rng: Rng) {
  allowance = names.stage.allowance()
  secret = rng.choice(model.worlds(fork)) else panic("a fork has worlds")
  heard = model.transcript(secret, rng.sample(fork.questions(), allowance))
  for count in 0..=heard.size {
    visit = Visit { fork, allowance, heard: heard[..count] }
    check_right_turn(visit, names, secret)
    for taken in fork.routes() {
      if taken != secret.safe { check_wrong_turn(visit, names, taken) }
    }
  }
}

test "every sentence after a turn is true, at each stage and after each number of questions" {
  set_time_limit(300s)
  stage = each(Stage.all)
  var rng = random.new(Int(stage))
  for _ in 0..4 {
    names = Names { stage, party: Party.gather(edit rng) }
    fork = stage.generate(edit rng).visit.fork
    check_turns(fork, names, edit rng)
  }
}

test "every sentence is true too when a pattern is picked from a later fork" {
  set_time_limit(300s)
  stage = each(Stage.all)
  var rng = random.new(Int(stage))
  for pick in Pattern.all[Int(stage.debut) + 1..] {
    if (stage, pick) == (:falls, :parrot) { continue }  // It has no fair case.
    case = stage.generate_posting(pick, edit rng) else panic("no case was made")
    check_turns(case.visit.fork, Names { stage, party: Party.gather(edit rng) }, edit rng)
  }
}
