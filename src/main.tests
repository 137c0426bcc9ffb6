// These tests run the real main on a simulated machine.
import server/scenarios { CommandResult, read_file, run_command }

const tetrahedron = """
  v 1 1 1
  v 1 -1 -1
  v -1 1 -1
  v -1 -1 1
  f 1 2 3
  f 1 4 2
  f 2 4 3
  f 3 4 1

  """

fn with_tool(scene: fn()) {
  scenarios.run(main, autostart: false, files: [("in.obj", tetrahedron)], scene)
}

test "sample prints or saves a shape" with scenarios {
  with_tool(() => {
    expect run_command("sample tetrahedron") == CommandResult { stdout: tetrahedron }
    expect run_command("sample tetrahedron -o out.obj") == CommandResult {}
    expect read_file("out.obj") == tetrahedron
    expect run_command("sample cube --detail 3").stdout.count("f ") == 12 * 9
  })
}

test "a wrong command line exits with 2, and output that can't be written with 3" with scenarios {
  with_tool(() => {
    for arguments in ["", "sample teapot", "sample cube --detail 0"] {
      expect run_command(arguments).exit_code == 2
    }

    expect run_command("sample cube -o no/out.obj")
      == CommandResult { exit_code: 3, stderr: "peel: \"no/out.obj\": no such file or folder\n" }
  })
}
