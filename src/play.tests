import ./guides { World }

// The same play with another secret, which has to fit what has been heard.
pub fn with_secret(play: Play, secret: World) -> Play {
  Play { ..play, case: case.with_secret(play.case, secret) }
}
