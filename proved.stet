// Laws about several calls. Each is a function that makes the calls, and is only here to be proved.

import ./src/quadrature { Decoder, Detents, signals_at }

// How a shaft seems to move between two readings, in quarters of a cycle. Bounce is any amount of
// going back and forth.
pub type Motion = Int where -1 <= it <= 1

// Contact bounce never adds a click, and never loses one. A click is reported only on arrival at a
// new detent, and the shaft is never a whole detent away from the one that was last reported.
pub fn clicks_follow_the_shaft(detents: Detents, start: u8, motions: [Motion]) -> Bool {
  claim result

  var shaft = Int(start), reported = Int(start)
  var decoder = Decoder(detents, signals_at(shaft))
  for motion in motions {
    invariant decoder.detents == detents and decoder.travel == shaft - reported
    invariant decoder.phase == shaft.floor_mod(4) and decoder.rest == start % 4

    shaft += motion
    click = decoder.read(signals_at(shaft))
    reported += click * detents.quarters
    if click != 0 and shaft != reported { return false }
    if (shaft - reported).abs() >= detents.quarters { return false }
  }

  true
}
