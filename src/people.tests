test "each name begins with its key, and each phrase with its answer" {
  for seat in Guide.all {
    for person in islanders[Int(seat)] {
      expect person.name.lower_ascii().starts_with(seat.name)
      expect person.portrait.all(line => line.size == 7)
      for at in 0..2 {
        expect person.phrase(true, at).starts_with("Yes")
        expect person.phrase(false, at).starts_with("No")
      }
    }
  }
}
