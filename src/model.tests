// A slow model of the guides, written from the posted wording. It keeps the whole conversation, and
// calls none of the game's functions.
import ./fork { Fork }
import ./guides { Exchange, Pattern, Question, World }

data Spoken { question: Question, said: Bool, was_true: Bool }

fn true_answer(world: World, before: [Spoken], question: Question) -> Bool {
  match question.topic {
    :is_safe(route) => world.safe == route
    :follows(guide, pattern) => world.cast[Int(guide)] == pattern
    :would_call_safe(guide, route) => {
      spoken_answer(world, before, Question { to: guide, topic: :is_safe(route) })
    }
  }
}

fn spoken_answer(world: World, before: [Spoken], question: Question) -> Bool {
  truth = true_answer(world, before, question)
  ordinal = 1 + before.count(earlier => earlier.question.to == question.to)
  previous = before.last_items(1)
  by_another = previous.filter(earlier => earlier.question.to != question.to)
  match world.cast[Int(question.to)] {
    :honest => truth
    :liar => not truth
    :seesaw => if ordinal % 2 == 0 { not truth } else { truth }
    :rival => if by_another.any(earlier => earlier.was_true) { not truth } else { truth }
    :wary => if ordinal == 1 { not truth } else { truth }
    :yeasayer => true
    :touchy => if previous.size > by_another.size { not truth } else { truth }
    :fox => if question.topic is :follows(_, _) | :would_call_safe(_, _) {
      truth
    } else {
      not truth
    }
    :mimic => if by_another.any(earlier => not earlier.was_true) { not truth } else { truth }
    :parrot => previous.first()?.said else truth
  }
}

// What a traveler hears who asks these questions in this world.
pub fn transcript(world: World, questions: [Question]) -> List<Exchange> {
  var spoken = List<Spoken>()
  for question in questions {
    said = spoken_answer(world, spoken, question)
    spoken.push(Spoken { question, said, was_true: said == true_answer(world, spoken, question) })
  }

  spoken.map(line => Exchange { question: line.question, said: line.said })
}

// What a guide in this world would say after `heard`, and whether that would be true.
pub fn next_answer(world: World, heard: [Exchange], question: Question) -> (Bool, Bool) {
  var spoken = List<Spoken>()
  for earlier in heard {
    was_true = earlier.said == true_answer(world, spoken, earlier.question)
    spoken.push(Spoken { question: earlier.question, said: earlier.said, was_true })
  }

  said = spoken_answer(world, spoken, question)
  (said, said == true_answer(world, spoken, question))
}

// Any one path is safe, and the guides follow a different posted pattern each.
pub fn worlds(fork: Fork) -> List<World> {
  var casts: List<List<Pattern>> = [[]], found = List<World>()
  for _ in 0..fork.guide_count {
    casts =
      casts.flat_map(cast => fork.posted.filter(it => not cast.has(it)).map(it => cast + [it]))
  }

  for cast in casts {
    seats = cast + [:honest, :honest]
    for safe in 0..fork.route_count {
      found.push(World { safe, cast: [seats[0], seats[1], seats[2], seats[3]] })
    }
  }

  found
}

pub fn fits(world: World, heard: [Exchange]) -> Bool {
  transcript(world, heard.map(exchange => exchange.question)) == heard
}
