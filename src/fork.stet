// What a traveler knows on reaching a fork, and what follows from that and the answers. Nothing
// here can see which world is the real one.
import ./guides { Exchange, Guide, Pattern, Question, Route, Topic, World }

pub type Count = Int where 2 <= it <= 4

// Each guide follows a different one of the `posted` patterns. Some may be left over.
pub data Fork { guide_count: Count, route_count: Count, posted: List<Pattern> }

pub fn Fork.has_guide(self, guide: Guide) -> Bool { Int(guide) < @guide_count }

pub fn Fork.guides(self) -> List<Guide> {
  claim every guide: Guide { result.has(guide) == @has_guide(guide) }

  Guide.all.filter(guide => @has_guide(guide))
}

pub fn Fork.routes(self) -> List<Route> {
  claim every route: Route { result.has(route) == (route < @route_count) }

  all: List<Route> = [0, 1, 2, 3]
  all.filter(route => route < @route_count)
}

// Guides won't talk about themselves. If they did, "Would you call it safe?" would often get the
// truth from a liar, and settle most forks with no thought.
pub fn Fork.can_ask(self, question: Question) -> Bool {
  @has_guide(question.to) and match question.topic {
    :is_safe(route) => route < @route_count
    :follows(other, pattern) => @has_guide(other) and other != question.to and @posted.has(pattern)
    :would_call_safe(other, route) => {
      @has_guide(other) and other != question.to and route < @route_count
    }
  }
}

// Every question that can be asked here, plainest first.
pub fn Fork.questions(self) -> List<Question> {
  claim every question: Question { result.has(question) == @can_ask(question) }

  topics = @topics()
  all = topics.flat_map(topic => @guides().map(to => Question { to, topic }))
  prove every topic in topics {
    every to in @guides() { all.has(Question { to, topic }) }
  }

  prove every question: Question {
    if @can_ask(question) { all.has(question) }
  }

  all.filter(question => @can_ask(question))
}

fn Fork.topics(self) -> List<Topic> {
  claim every question: Question {
    if @can_ask(question) { result.has(question.topic) }
  }

  plain = @routes().map(route => Topic.is_safe(route))
  roles = @guides().flat_map(other => @posted.map(it => Topic.follows(other, it)))
  roundabout = @guides().flat_map(other => @routes().map(it => Topic.would_call_safe(other, it)))
  prove every route in @routes() { plain.has(:is_safe(route)) }
  prove every other in @guides() {
    every pattern in @posted { roles.has(:follows(other, pattern)) }
  }

  prove every other in @guides() {
    every route in @routes() { roundabout.has(:would_call_safe(other, route)) }
  }

  prove every question: Question {
    if @can_ask(question) {
      plain.has(question.topic) or roles.has(question.topic) or roundabout.has(question.topic)
    }
  } by {
    match question.topic {
      :is_safe(route) => { prove @routes().has(route) }
      :follows(other, _) => { prove @guides().has(other) }
      :would_call_safe(other, route) => { prove @guides().has(other) and @routes().has(route) }
    }
  }

  plain + roles + roundabout
}

// An empty seat is never asked or asked about. It counts as Honest, so that no world comes up
// twice.
pub fn Fork.allows(self, world: World) -> Bool {
  world.safe < @route_count and every seat in 0..4 {
    if seat < @guide_count {
      @posted.has(world.cast[seat])
        and every other in 0..seat { world.cast[other] != world.cast[seat] }
    } else {
      world.cast[seat] == :honest
    }
  }
}

// Each of `worlds` with each pattern that could be in `seat`.
fn Fork.recast(self, worlds: [World], seat: Guide) -> List<World> {
  claim every world in worlds {
    every pattern: Pattern {
      if @posted.has(pattern) or pattern == :honest {
        result.has(world.with_pattern(seat, pattern))
      }
    }
  }

  choices = Pattern.all.filter(pattern => @posted.has(pattern) or pattern == :honest)
  worlds.flat_map(world => choices.map(pattern => world.with_pattern(seat, pattern)))
}

pub fn Fork.worlds(self) -> List<World> {
  claim every world: World { result.has(world) == @allows(world) }

  uncast = @routes().map(safe => World { safe, cast: [:honest; 4] })
  with_a = @recast(uncast, :a)
  with_b = @recast(with_a, :b)
  with_c = @recast(with_b, :c)
  with_d = @recast(with_c, :d)

  // Any allowed world is reached by filling its seats one at a time.
  prove every world: World {
    if @allows(world) { with_d.has(world) }
  } by {
    if @allows(world) {
      bare = World { safe: world.safe, cast: [:honest; 4] }
      prove uncast.has(bare)  // No seat is filled yet.
      one = bare.with_pattern(:a, world.cast[0])
      prove with_a.has(one)
      two = one.with_pattern(:b, world.cast[1])
      prove with_b.has(two)  // Two are.
      three = two.with_pattern(:c, world.cast[2])
      prove with_c.has(three)  // The prover can skip this, but a reader would miss it.
      four = three.with_pattern(:d, world.cast[3])
      prove with_d.has(four)
      prove four == world  // All four are.
    }
  }

  with_d.filter(world => @allows(world))
}

// The worlds that a traveler who has heard these answers can't rule out.
pub fn Fork.worlds_fitting(self, heard: [Exchange]) -> List<World> {
  claim every world: World { result.has(world) == (@allows(world) and world.fits(heard)) }

  @worlds().filter(world => world.fits(heard))
}

// The paths that could still be the safe one.
pub fn Fork.open_routes(self, heard: [Exchange]) -> List<Route> {
  claim every world: World {
    if @allows(world) and world.fits(heard) { result.has(world.safe) }
  }

  claim every route in result {
    any world: World { @allows(world) and world.fits(heard) and world.safe == route }
  }

  // No path is listed twice, so a list of two or more means that the matter is open.
  claim every at in 1..result.size { result[at - 1] < result[at] }

  worlds = @worlds_fitting(heard)
  @routes().filter(route => worlds.any(world => world.safe == route))
}

// Everything that the traveler has been told at one fork.
pub data Visit { fork: Fork, allowance: Size, heard: List<Exchange> }

pub fn Visit.questions_left(self) -> Size { @allowance - @heard.size }

// No world that fits the answers has any other path safe.
pub spec fn Visit.leaves_only(self, route: Route) -> Bool {
  every world: World {
    if @fork.allows(world) and world.fits(@heard) { world.safe == route }
  }
}
