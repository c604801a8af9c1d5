import random

test "each kind of question names its guides and its path" {
  var rng = random.new(0)
  names = Names { stage: :landing, party: Party.gather(edit rng) }
  (a, b) = (names.guide(:a), names.guide(:b))
  expect names.question(Question { to: :a, topic: :is_safe(1) }) == "{a}, is the Cove safe?"
  expect names.question(Question { to: :a, topic: :follows(:b, :liar) }) == "{a}, is {b} the Liar?"
  expect names.question(Question { to: :b, topic: :would_call_safe(:a, 0) })
    == "{b}, would {a} say the Reef is safe?"
}
