// These tests run the real main on a simulated machine.
import server/scenarios { CommandResult, run_command }
import ./samples { valley_json }

fn with_tool(scene: fn()) {
  broken = valley_json.replace("1500", "2500")
  files: [(Str, [u8])] = [("valley.json", valley_json), ("broken.json", broken)]
  scenarios.run(main, autostart: false, files: files, scene)
}

fn refusal(message: Str) -> CommandResult {
  CommandResult { exit_code: 2, stderr: "chairlifts: {message}\n" }
}

test "check outlines a good file, and says what's wrong with a bad one" with scenarios {
  with_tool(() => {
    expect run_command("check valley.json")
      == CommandResult { stdout: "Valley: 2 lifts, 3 runs, 100 guests, 2 plans\n" }
    expect run_command("check broken.json")
      == refusal(`broken.json: run "Gully" doesn't go downhill`)
    expect run_command("check x") == refusal("x: no such file or folder")
  })
}
