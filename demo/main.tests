import system { FakeLog, FakeStdout }

test "the demo shows a dial's end, a pickup, a notch, a taper and fine mode" {
  var stdout = FakeStdout.new()
  code = with Console = edit stdout, Log = FakeLog.new() { main() }
  expect code == 0
  expect stdout.out.utf8_lossy().trim_end() == """
    A finger circles a dial, and goes on past its end.
      0 degrees         drive  #####................   2
      90 degrees        drive  ###########..........   5
      180 degrees       drive  ###################..   9
      270 degrees       drive  #####################  10
      360 degrees       drive  #####################  10
      450 degrees       drive  #####################  10
      400 degrees       drive  #################....   8
    The fader is at zero when a new bank gives it the volume.
      position 0        reverb #....................   0
      position 0        volume #################....  80  turn up
      position 60       volume #################....  80  turn up
      position 104      volume #################....  82
      position 60       volume ##########...........  47
    A noisy encoder is turned slowly, and then spun at the center notch.
      1 click at 500ms  pan    .##########.......... -44
      1 click at 500ms  pan    .##########.......... -43
      5 clicks at 15ms  pan    ......#####.......... -18
      5 clicks at 15ms  pan    ..........#..........   0
      10 clicks at 15ms pan    ..........#..........   0
      1 click at 500ms  pan    ..........#..........   1
    The fader picks up a logarithmic cutoff, where each octave has the same travel.
      position 60       cutoff ############......... 1000  turn up
      position 85       cutoff ##############....... 2037
      position 127      cutoff ##################### 20000
      position 42       cutoff ########............. 196
      position 1        cutoff #....................  21
      position 0        cutoff #....................  20
    A finger drags the cutoff too far, and holds Shift to come back to 440.
      0 degrees         cutoff #....................  20
      60 degrees        cutoff #####................  93
      122 degrees       cutoff ##########........... 454
      116 degrees, fine cutoff ##########........... 447
      110 degrees, fine cutoff ##########........... 440
    """
}
