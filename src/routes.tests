import ./grid { triangles_up_to }

// The angle between the beams, which is 180 degrees if they're in a line.
fn opening(bend: Bend) -> F64 {
  (a, b) = (bend.from_start.shift, bend.from_end.shift)
  F64(a.run * b.rise - a.rise * b.run)
    .abs()
    .atan2(F64(a.run * b.run + a.rise * b.rise))
    .to_degrees()
}

test "bends are listed straightest first, and tie only if they turn equally" {
  triangles = triangles_up_to(30)
  for run in -30..=30 {
    for rise in 1..=30 {
      bends = bends_across(Shift { run, rise }, triangles, 30)
      for at in 1..bends.size {
        narrowing = opening(bends[at - 1]) - opening(bends[at])
        expect narrowing > -1e-9
        expect (narrowing < 1e-9) == (bends[at - 1].sharpness() == bends[at].sharpness())
      }
    }
  }
}
