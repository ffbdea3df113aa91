type Small = Int where 0 <= it < 8

test "the reach since a moment is that of the furthest question since, in whatever order they came" (
  questions: List<(Small, Small)>,
) {
  var sweeps = Sweeps.new()
  for (asked_at, moment) in questions { sweeps.add(asked_at, moment) }
  for since in 0..=8 {
    later = questions.filter(((asked_at, _)) => asked_at >= since)
    expect sweeps.reach(since) == later.map(((_, moment)) => Int(moment)).max()
  }
}
