// These tests run the real main on a simulated machine. The scripts in test/ try real farms.
import server/scenarios { CommandResult, read_file, run_command, start_command }
import ./samples { lane_text, rigid_text, roadside_text, semi_text }

// The hose reaches after one leg, which keeps the search short.
fn short_lane(drawing: Str) -> Text {
  lane_text(drawing).replace("collect: 11,0", "collect: 4.5,0")
}

// The truck has to swerve to a gateway that's 5 cm wider than itself.
const offset_gateway = """
  start: 0,0 bearing 90
  collect: 14,2
  edge: -7,-2 14,-2 14,6 -7,6 -7,-2
  fence: 5,-2 5,0.65
  fence: 5,3.2 5,6
  """

fn with_tool(scene: fn()) {
  files: List<(Text, Text)> = [
    ("truck", rigid_text),
    ("semi", semi_text),
    ("buried", roadside_text("14,-2", "0,0.8", "building parlour: -8,0.5 8,0.5 8,3.5 -8,3.5")),
    ("clear", short_lane("")),
    ("tight", short_lane("post a: 1,1.2 radius 0\npost b: 1,-1.2 radius 0")),
    ("offset", offset_gateway),
    ("shut", lane_text("fence gate: 0.5,-2 0.5,2")),
    ("open", lane_text("edge: 0,5 1,5")),
    ("cramped", lane_text("post stump: -1,0 radius 0")),
  ]
  scenarios.run(main, autostart: false, files: files.map(file => (file.0[..], file.1.bytes)), scene)
}

fn refusal(message: Str) -> CommandResult {
  CommandResult { exit_code: 2, stderr: "tanker-check: {message}\n" }
}

test "a passing path exits with 0" with scenarios {
  with_tool(() => {
    ran = run_command("truck clear --plan --cross-check")
    expect ran.exit_code == 0 and ran.stderr == "" and ran.stdout.contains("\nPASS")
    expect ran.stdout.contains("Tightest clearance: 0.4") and ran.stdout.contains("Steering plan")
  })
}

test "finding no path exits with 1, and isn't presented as proof" with scenarios {
  with_tool(() => {
    ran = run_command("truck {each("tight", "shut")} --effort 2")
    expect ran.exit_code == 1 and ran.stderr == ""
    expect ran.stdout.contains("\nNo passing path was found.\nThat isn't proof that none exists")
  })
}

test "the margin decides what needs widening, and not what passes" with scenarios {
  with_tool(() => {
    expect run_command("truck clear").stdout.contains("has 0.25 m to spare everywhere")
    ran = run_command("truck clear --margin 0.6")
    expect ran.exit_code == 0 and ran.stdout.contains("north verge at")
    expect run_command("truck tight").stdout.contains("a at 1.0,1.2, by 0.3")
    expect not run_command("truck shut").stdout.contains("to spare")
    expect run_command("truck clear --margin {each("-1", "nan", "11")}").exit_code == 2
  })
}

test "a large margin doesn't lose a passing path" with scenarios {
  set_time_limit(120s)
  with_tool(() => {
    expect run_command("truck offset --margin {each("0.25", "2", "10")}").exit_code == 0
  })
}

test "the picture carries the verdict, and never replaces an input" with scenarios {
  with_tool(() => {
    expect run_command("truck tight --svg path.svg").exit_code == 1
    expect read_file("path.svg") is some(picture) and picture.contains("proof that none exists")
    expect run_command("truck clear --svg ./clear") == refusal("--svg would overwrite clear")
    expect read_file("clear") == short_lane("")
    expect run_command("truck clear --svg missing/path.svg").exit_code == 3
  })
}

test "a mistake in the input exits with 2, and says where it is" with scenarios {
  with_tool(() => {
    expect run_command("truck x") == refusal(`"x": no such file or folder`)
    expect run_command("clear truck") == refusal("clear:1: a vehicle file has no points")
    expect run_command("truck open")
      == refusal("open:3: the track is open: no other edge ends at 0,5")
    expect run_command("truck cramped") == refusal("cramped: at the start, the truck touches stump")
    expect run_command("semi buried") == refusal(
      "buried:2: the collection point is over 0.25 m inside parlour: draw the point at the hatch"
    )
    expect run_command("truck clear --effort 0").exit_code == 2
    expect run_command("--help").stdout.contains("usage")
  })
}

test "a report that can't be written exits with 3" with scenarios {
  with_tool(() => {
    process = start_command("truck clear")
    process.close_output()
    expect process.wait_for_exit(1m) == 3
  })
}
