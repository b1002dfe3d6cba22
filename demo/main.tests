import system { FakeStdout }

test "the story is told in order, at its exact times" {
  var stdout = FakeStdout.new()
  code = with Console = edit stdout { main() }
  expect code == 0
  expect stdout.out.utf8_lossy() == """
    real    world   event
    2/3s    2/3s    the hero takes a step
    1s      1s      a grenade lands: the world slows, and the hero doesn't
    4/3s    13/12s  the hero takes a step
    2s      1.25s   the hero takes a step
    2.5s    1.375s  the menu opens: the hero rejoins the world, which is paused
    2.9s    1.375s  the cursor blinks
    3.3s    1.375s  the cursor blinks
    3.5s    1.375s  the menu closes
    4s      1.5s    it explodes: the world is back to full speed
    97/24s  37/24s  the hero takes a step
    113/24s 53/24s  the hero takes a step

    """
}
