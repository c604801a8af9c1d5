// Terms for the proof that an argument by cases is sound and complete.
part of explain

// The argument refutes each of the worlds in which the guide follows one of these patterns.
spec fn settles(
  argument: [Objection],
  patterns: [Pattern],
  guide: Guide,
  worlds: [World],
  heard: [Exchange],
) -> Bool {
  every world in worlds {
    if patterns.has(world.pattern(guide)) { refutes(argument, world, heard) }
  }
}

spec fn is_sound(argument: [Objection], world: World, heard: [Exchange]) -> Bool {
  every objection in argument {
    if objection.applies_to(world) { objection.holds_in(world, heard) }
  }
}
