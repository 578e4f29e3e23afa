// These tests run the real main on a simulated machine. The scripts in test/ try real farms.
import server/scenarios { CommandResult, read_file, run_command, start_command, write_file }
import ./samples { drawbar_text, lane_text, rigid_text, roadside_text, semi_text }

// The hose reaches after one leg, which keeps the search short.
fn short_lane(drawing: Str) -> Text {
  lane_text(drawing).replace("collect: 11,0", "collect: 4.5,0")
}

// The truck has to swerve to a gateway that's 5 cm wider than itself.
const offset_gateway = """
  start: 0,0 bearing 90
  collect: 14,2
  edge: -7,-2 14,-2 14,6 -7,6 -7,-2
  fence: 5,-2 5,0.65
  fence: 5,3.2 5,6
  """

fn with_tool(scene: fn()) {
  files: List<(Text, Text)> = [
    ("truck", rigid_text),
    ("semi", semi_text),
    ("drawbar", drawbar_text),
    ("millimetres", semi_text.replace("width 2.55", "width 2550")),
    ("buried", roadside_text("14,-2", "0,0.8", "building parlour: -8,0.5 8,0.5 8,3.5 -8,3.5")),
    ("clear", short_lane("")),
    ("tight", short_lane("post a: 1,1.2 radius 0\npost b: 1,-1.2 radius 0")),
    ("offset", offset_gateway),
    ("shut", lane_text("fence gate: 0.5,-2 0.5,2")),
    ("open", lane_text("edge: 0,5 1,5")),
    ("cramped", lane_text("post stump: -1,0 radius 0")),
  ]
  scenarios.run(main, autostart: false, files: files.map(file => (file.0[..], file.1.bytes)), scene)
}

fn refusal(message: Str) -> CommandResult {
  CommandResult { exit_code: 2, stderr: "tanker-check: {message}\n" }
}

test "a passing path exits with 0" with scenarios {
  with_tool(() => {
    ran = run_command("truck clear --plan --cross-check")
    expect ran.exit_code == 0 and ran.stderr == "" and ran.stdout.contains("\nPASS")
    expect ran.stdout.contains("Tightest clearance: 0.4") and ran.stdout.contains("Steering plan")
  })
}

test "finding no path exits with 1, and isn't presented as proof" with scenarios {
  with_tool(() => {
    ran = run_command("truck {each("tight", "shut")} --effort 2")
    expect ran.exit_code == 1 and ran.stderr == ""
    expect ran.stdout.contains("\nNo passing path was found.\nThat isn't proof that none exists")
  })
}

test "the margin decides what needs widening, and not what passes" with scenarios {
  with_tool(() => {
    expect run_command("truck clear").stdout.contains("has 0.25 m to spare everywhere")
    ran = run_command("truck clear --margin 0.6")
    expect ran.exit_code == 0 and ran.stdout.contains("north verge at")
    expect run_command("truck tight").stdout.contains("a at 1.0,1.2, by 0.3")
    expect not run_command("truck shut").stdout.contains("to spare")
    expect run_command("truck clear --margin {each("-1", "nan", "11")}").exit_code == 2
  })
}

test "a large margin doesn't lose a passing path" with scenarios {
  set_time_limit(120s)
  with_tool(() => {
    expect run_command("truck offset --margin {each("0.25", "2", "10")}").exit_code == 0
  })
}

test "the picture carries the verdict, and never replaces an input" with scenarios {
  with_tool(() => {
    expect run_command("truck tight --svg path.svg").exit_code == 1
    expect read_file("path.svg") is some(picture) and picture.contains("proof that none exists")
    expect run_command("truck clear --svg ./clear") == refusal("--svg would overwrite clear")
    expect read_file("clear") == short_lane("")
    expect run_command("truck clear --svg missing/path.svg").exit_code == 3
  })
}

test "a mistake in the input exits with 2, and says where it is" with scenarios {
  with_tool(() => {
    expect run_command("truck x") == refusal(`"x": no such file or folder`)
    expect run_command("clear truck") == refusal("clear:1: a vehicle file has no points")
    expect run_command("truck open")
      == refusal("open:3: the track is open: no other edge ends at 0,5")
    expect run_command("truck cramped") == refusal("cramped: at the start, the truck touches stump")
    expect run_command("semi buried") == refusal(
      "buried:2: the collection point is over 0.25 m inside parlour: draw the point at the hatch"
    )
    expect run_command("truck clear --effort 0").exit_code == 2
    expect run_command("--help").stdout.contains("usage")
  })
}

test "a report that can't be written exits with 3" with scenarios {
  with_tool(() => {
    process = start_command("truck clear")
    process.close_output()
    expect process.wait_for_exit(1m) == 3
  })
}

// The tanker starts in the middle of a road that's 6 m wide. Its hose reaches, so it never moves.
fn parked(drawing: Str, collect: Str = "0,0.5") -> Text {
  """
    start: 14,-3 bearing 90
    collect: {collect}
    edge road: -50,0 -50,-6 60,-6 60,0 -50,0
    {drawing}
    """
}

fn expect_report(vehicle: Str, drawing: Str, stdout: Str) {
  with_tool(() => {
    write_file("dairy.farm", drawing)
    expect run_command("{vehicle} dairy.farm") == CommandResult { stdout }
  })
}

test "of two bodies that are equally near a stump, the report names the one in front"
    with scenarios {
  drawing = parked("post stump: 3,-1.537 radius 0.1", collect: "11.4,0.5")
  expect_report("drawbar", drawing, """
                                                              C
    ##############################################################################

                 :::::::::::::::::::::::1:   ........................
                 :::::::::::::::::::::::::   ........................
                 :::::::::::::::::::::::::   .......................S
                 :::::::::::::::::::::::::   ........................


    ##############################################################################

    S start   C collection point   # obstacle   . truck   : trailer only
    Numbers mark places to widen. North is up, and a column is 0.4 m.

    PASS: this path keeps clear all the way, and stops within hose reach.

    The best path found is 0.0 m long.
    It steers up to 0.0 degrees, of the 42.0 allowed.
    It stops with the outlet 2.25 m from the collection point, for a 6 m hose.
    Tightest clearance: 0.11 m, between the dolly and stump at 3.0,-1.5.

    To give this path 0.25 m to spare, move these back:
       1. stump at 3.0,-1.5, by 0.14 m, to 3.0,-1.4

    Of 0 steering plans tried, none struck anything.

    """)
}

test "ten posts are listed worst first, and the tenth is a ! in the sketch" with scenarios {
  posts = List.filled_by(10, i => "post p{i + 1}: {i}.5,-1.{618 - 20 * i} radius 0.1")
  drawing = parked(posts.join("\n"))
  expect_report("semi", drawing, """
    #################C############################################################

                                                   #
                    ::1::2#:#3:#4::5::6::7#:#8.#9..!..............
                    ::::::::::::::::::::::::::....................
                    ::::::::::::::::::::::::::...................S
                    ::::::::::::::::::::::::::....................
                    ::::::::::::::::::::::::::....................


    ##############################################################################

    S start   C collection point   # obstacle   . truck   : trailer only
    Numbers mark places to widen. North is up, and a column is 0.3 m.

    PASS: this path keeps clear all the way, and stops within hose reach.

    The best path found is 0.0 m long.
    It steers up to 0.0 degrees, of the 40.0 allowed.
    It stops with the outlet 3.50 m from the collection point, for a 6 m hose.
    Tightest clearance: under 0.01 m, between the trailer and p1 at 0.5,-1.6.

    To give this path 0.25 m to spare, move these back:
       1. p1 at 0.5,-1.6, by 0.25 m, to 0.5,-1.3
       2. p2 at 1.5,-1.6, by 0.23 m, to 1.5,-1.3
       3. p3 at 2.5,-1.6, by 0.21 m, to 2.5,-1.3
       4. p4 at 3.5,-1.6, by 0.19 m, to 3.5,-1.3
       5. p5 at 4.5,-1.5, by 0.17 m, to 4.5,-1.3
       6. p6 at 5.5,-1.5, by 0.15 m, to 5.5,-1.3
       7. p7 at 6.5,-1.5, by 0.13 m, to 6.5,-1.3
       8. p8 at 7.5,-1.5, by 0.11 m, to 7.5,-1.3
       9. p9 at 8.5,-1.5, by 0.09 m, to 8.5,-1.3
      10. p10 at 9.5,-1.4, by 0.07 m, to 9.5,-1.3

    Of 0 steering plans tried, none struck anything.

    """)
}

test "the three walls of a bay around the truck are one place" with scenarios {
  drawing = parked("fence bay: 12,-1.637 14.2,-1.56 14.2,-4.44 12,-4.425")
  expect_report("semi", drawing, """
    #################C############################################################


                    ::::::::::::::::::::::::::.............1#######
                    ::::::::::::::::::::::::::....................#
                    ::::::::::::::::::::::::::...................S#
                    ::::::::::::::::::::::::::....................#
                    ::::::::::::::::::::::::::.............########


    ##############################################################################

    S start   C collection point   # obstacle   . truck   : trailer only
    Numbers mark places to widen. North is up, and a column is 0.3 m.

    PASS: this path keeps clear all the way, and stops within hose reach.

    The best path found is 0.0 m long.
    It steers up to 0.0 degrees, of the 40.0 allowed.
    It stops with the outlet 3.50 m from the collection point, for a 6 m hose.
    Tightest clearance: 0.11 m, between the truck and bay at 12.0,-1.6.

    To give this path 0.25 m to spare, move these back:
       1. bay at 12.0,-1.6, by 0.14 m, along about 4 m

    Of 0 steering plans tried, none struck anything.

    """)
}

test "the first of two exits is named, and a post with its name still gets a position"
    with scenarios {
  road = "-50,0 -50,-6 60,-6 60,0"
  drawing = parked("exit pole: {road}\nexit highway: {road}\npost pole: 5,-1.5 radius 0.15")
  expect_report("semi", drawing, """
    #################C############################################################

                                     #
                    ::::::::::::::::#1::::::::....................
                    ::::::::::::::::::::::::::....................
                    :H::::::::::::::::::::::::...................S
                    ::::::::::::::::::::::::::....................
                    ::::::::::::::::::::::::::....................


    ##############################################################################

    S start   C collection point   # obstacle   . truck   : trailer only
    H the hose's outlet at the stop
    Numbers mark places to widen. North is up, and a column is 0.3 m.

    PASS: this path keeps clear all the way, stops within hose reach, and gets out.

    The best path found is 0.0 m long.
    It steers up to 0.0 degrees, of the 40.0 allowed.
    It stops with the outlet 3.50 m from the collection point, for a 6 m hose.
    It stops after 0.0 m, and is out by pole after 0.0 m more.
    Tightest clearance: 0.07 m, between the trailer and pole at 5.0,-1.5.

    To give this path 0.25 m to spare, move these back:
       1. pole at 5.0,-1.5, by 0.18 m, to 5.0,-1.3, on the way in

    Of 0 steering plans tried, none struck anything.

    """)
}

test "a touch at the start, an open track and a width in millimetres are refused" with scenarios {
  with_tool(() => {
    write_file("dairy.farm", parked("post stump: 5,-1.6 radius 0.15"))
    expect run_command("semi dairy.farm")
      == refusal("dairy.farm: at the start, the trailer touches stump")

    write_file("dairy.farm", parked("").replace("60,0 -50,0", "60,0"))
    expect run_command("semi dairy.farm")
      == refusal("dairy.farm:3: the track is open: no other edge ends at -50,0")

    write_file("dairy.farm", parked(""))
    expect run_command("millimetres dairy.farm")
      == refusal("millimetres:3: width must be from 1 to 5")
  })
}

test "--svg that names the drawing is refused, and leaves it unchanged" with scenarios {
  with_tool(() => {
    write_file("dairy.farm", parked(""))
    expect run_command("semi dairy.farm --svg dairy.farm")
      == refusal("--svg would overwrite dairy.farm")
    expect read_file("dairy.farm") == parked("")
  })
}
