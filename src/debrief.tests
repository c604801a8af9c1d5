import random
import ./guides { Exchange, Guide, Question, Topic }
import ./people { Party }
import ./stakes { on_a_journey }

// Aria and Bea, at a fork to the Crest, the Hollow and the Salt Flat.
fn dunes() -> Names {
  var rng = random.new(1)
  Names { stage: :dunes, party: Party.gather(edit rng) }
}

// One guide is Honest and the other a Liar, and `to` is asked what the other would say.
fn roundabout(to: Guide, route: Route, said: Bool) -> Exchange {
  topic = Topic.would_call_safe(if to == :a { :b } else { :a }, route)
  Exchange { question: Question { to, topic }, said }
}

fn visit_with(heard: [Exchange]) -> Visit {
  fork = Fork { guide_count: 2, route_count: 3, posted: [:honest, :liar] }
  Visit { fork, allowance: 2, heard }
}

test "answers that settled it are argued case by case" {
  expect wrong_turn(visit_with([roundabout(:a, 1, false)]), dunes(), 2, on_a_journey).text() == """
    A wrong turn: the Salt Flat was not the way.
    The sand swallows you to the waist, and keeps a boot. You lose a lantern.

    The answers had settled it: only the Hollow could be safe.

    What was posted, and what you heard
      Honest   Never lies.
      Liar     Always lies.
      #1 Aria, would Bea say the Hollow is safe? No.

    The answers rule out the Salt Flat. Suppose it were safe:
      • If Aria were Honest, Aria would have told the truth at #1 and said Yes.
      • If Aria were the Liar, Aria would have lied at #1 and said Yes.

    The answers rule out the Crest. Suppose it were safe:
      • If Aria were Honest, Aria would have told the truth at #1 and said Yes.
      • If Aria were the Liar, Aria would have lied at #1 and said Yes.

    The answers fit the Hollow being safe.
      • For example, suppose Aria is Honest and Bea is the Liar.
    """
}

test "it admits that the matter was open, whether or not the path taken was ruled out" {
  visit = visit_with([roundabout(:a, 0, true)])
  guessed = wrong_turn(visit, dunes(), 1, on_a_journey).text()
  expect guessed.contains("The answers left the matter open, so you couldn't have known")
  expect guessed.contains("the Hollow or the Salt Flat could have been the safe one")
  expect guessed.contains("You still had enough questions to make sure")

  careless = wrong_turn(visit, dunes(), 0, on_a_journey).text()
  expect careless.contains("had ruled out the Crest, but they left the matter open")
  expect careless.contains("the Hollow or the Salt Flat could have been the safe one")
}

test "it names the question that wasted the chance to be sure" {
  visit = visit_with([roundabout(:a, 0, true), roundabout(:b, 0, true)])
  expect wrong_turn(visit, dunes(), 1, on_a_journey)
    .text()
    .contains("After #2, no questioning was sure")
}

test "a right turn says whether it was proved, and who was who" {
  cast: [Pattern; 4] = [:liar, :honest, :honest, :honest]
  proved = right_turn(
    visit_with([roundabout(:a, 1, false)]),
    dunes(),
    1,
    cast,
    :reasoned,
    on_a_journey,
  ).text()
  expect proved.contains("earns a star") and proved.contains("Aria is the Liar and Bea is Honest")
  expect right_turn(visit_with([]), dunes(), 1, cast, :lucky, on_a_journey)
    .text()
    .contains("That was luck")
}
