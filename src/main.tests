// Runs the real main on a simulated machine. The tests that use it are in commands/, by topic.
import server/scenarios { CommandResult }
import ./commands/plans { small_plan }

pub fn with_tool(scene: fn()) {
  scenarios.run(main, autostart: false, files: [("plan", small_plan())], scene)
}

pub fn refused(message: Str) -> CommandResult {
  CommandResult { exit_code: 2, stderr: "filler: {message}\n" }
}
