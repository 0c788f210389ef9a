import server/scenarios { CommandResult, run_command }

fn with_demo(scene: fn()) { scenarios.run(main, autostart: false, scene) }

test "an operand of minus zero is shown with its sign" with scenarios {
  with_demo(() => {
    expect run_command("-0 -1").stdout.lines()[0] == "-0 to the power -1"
  })
}

test "a result of minus zero is shown with its sign" with scenarios {
  stdout = """
    -2 to the power -151
      nearest_even  80000000  -0              inexact, underflow
      nearest_away  80000000  -0              inexact, underflow
      toward_zero   80000000  -0              inexact, underflow
      upward        80000000  -0              inexact, underflow
      downward      80000001  -1e-45          inexact, underflow

    """

  with_demo(() => { expect run_command("-2 -151") == CommandResult { stdout } })
}
