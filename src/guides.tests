import ./model

// Guide a follows `pattern`, b is Honest and c is a Liar. Each of `speakers` is asked in turn about
// the safe path, so Y is the truth and N is a lie.
fn answers(pattern: Pattern, speakers: [Guide], route: Route = 0) -> Text {
  world = World { safe: 0, cast: [pattern, :honest, :liar, :honest] }
  var heard = List<Exchange>()
  for to in speakers {
    question = Question { to, topic: :is_safe(route) }
    heard.push(Exchange { question, said: world.reply(world.recall(heard), question) })
  }

  heard.map(exchange => if exchange.said { "Y" } else { "N" }).join("")
}

expect answers(:honest, [:a, :c, :a]) == "YNY"
expect answers(:liar, [:a, :b, :a]) == "NYN"
expect answers(:seesaw, [:a, :b, :a, :a, :a]) == "YYNYN"
expect answers(:rival, [:a, :a, :b, :a, :c, :a]) == "YYYNNY"
expect answers(:wary, [:b, :a, :a, :a]) == "YNYY"
expect answers(:yeasayer, [:a, :b, :a], route: 1) == "YNY"
expect answers(:touchy, [:a, :a, :a, :b, :a]) == "YNNYY"
expect answers(:fox, [:a, :a]) == "NN"
expect answers(:mimic, [:a, :c, :a, :a, :b, :a]) == "YNNYYY"
expect answers(:parrot, [:a, :c, :a, :a, :b, :a]) == "YNNNYY"

test "asking what the other would say points away from safety, with an Honest guide and a Liar" {
  safe: Route = each(0, 1)
  cast: [Pattern; 4] = each([:honest, :liar, :honest, :honest], [:liar, :honest, :honest, :honest])
  question = Question { to: :a, topic: :would_call_safe(:b, 0) }
  expect World { safe, cast }.reply(Memory {}, question) == (safe != 0)
}

test "guides answer as the posted wording says" (world: World, questions: List<Question>) {
  heard = model.transcript(world, questions.first_items(12))
  expect world.fits(heard)
}

test "a world doesn't fit once an answer is changed" (world: World, questions: List<Question>) {
  heard = model.transcript(world, questions.first_items(8))
  for at in 0..heard.size {
    var changed = copy heard
    changed[at].said = not changed[at].said
    expect not world.fits(changed)
  }
}
