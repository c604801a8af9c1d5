// What a case is played for.
import ./climb { Stage }

// Practice has no stars to win or lanterns to lose.
pub type Stakes = journey(Progress) | practice

// How far the traveler has come.
pub data Progress { stage: Stage, lanterns: Size, crossings: List<Crossing> }

// How a fork was passed. Only `reasoned` earns a star.
pub type Crossing = reasoned | nudged | lucky

pub fn count_stars(crossings: [Crossing]) -> Int { crossings.count(how => how == :reasoned) }
