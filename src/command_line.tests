// These tests run the program as a command, on a simulated machine and with no terminal.
import server/scenarios { CommandResult, run_command }
import ./main

test "--help gives the usage and says what the game is" with scenarios {
  scenarios.run(main.main, autostart: false, () => {
    help = run_command("--help")
    expect help.exit_code == 0 and help.stderr == ""
    expect help.stdout.starts_with("usage: goats\nCalling the Goats Home: row along a fjord")
  })
}

test "an operand is refused" with scenarios {
  scenarios.run(main.main, autostart: false, () => {
    expect run_command("x") == CommandResult {
      exit_code: 2,
      stderr: "goats: it doesn't take any operands (see --help)\n",
    }
  })
}
