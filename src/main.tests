// These tests run the real main on a simulated machine.
import server/scenarios { CommandResult, run_command }

test "the scripts are shown in three orders" with scenarios {
  scenarios.run(main, autostart: false, files: [("db/1", ""), ("db/02", ""), ("db/10", "")], () => {
    expect run_command("db") == CommandResult {
      stdout: "By plain numbers: 1, 02, 10\nBy strverscmp: 02, 1, 10\nBy bytes: 02, 1, 10\n",
    }
  })
}
