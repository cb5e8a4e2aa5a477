// These tests run the real main on a simulated machine.
import server/scenarios { CommandResult, run_command, write_file }

fn with_tool(scene: fn()) { scenarios.run(main, autostart: false, scene) }

fn refusal(stderr: Str) -> CommandResult { CommandResult { exit_code: 2, stderr } }

test "a plan that can't be read is refused" with scenarios {
  with_tool(() => {
    write_file("car", "battery 12V\nwire red\nfuse F1 8A a a\n")
    expect run_command("car") == refusal("""
      wirecheck: car:2: expected a line like 'wire COLOR 8A FROM TO'
      wirecheck: car:3: both ends are on 'a'

      """)
    expect run_command("-") == refusal("wirecheck: -: the plan needs a line like 'battery 12V'\n")
    expect run_command("-", input: [0xff]) == refusal("wirecheck: -: this isn't UTF-8 text\n")
    expect run_command("van") == refusal("wirecheck: \"van\": no such file or folder\n")
    expect run_command("").exit_code == 2
    expect run_command("--help").stdout.contains("usage")
  })
}
