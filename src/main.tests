// These tests run the real main on a simulated machine.
import server/scenarios { CommandResult, run_command, write_file }
import ./samples { classroom, classroom_rules, horsebox }

fn with_tool(scene: fn()) {
  scenarios.run(
    main,
    autostart: false,
    files: [("rules", classroom_rules), ("trip", horsebox)],
    scene,
  )
}

fn refused(message: Str) -> CommandResult {
  CommandResult { exit_code: 2, stderr: "what-may-i-drive: {message}\n" }
}

test "check explains the verdict, and exits with 0 only if the trip is allowed" with scenarios {
  with_tool(() => {
    stdout = explain(classroom(), Trip.parse(horsebox)).join("\n") + "\n"
    expect stdout.starts_with("Verdict: not covered by the license\n")
    expect run_command("check rules trip") == CommandResult { exit_code: 1, stdout }

    light = horsebox.replace("1300", "1100")
    write_file("trip", light)
    expect run_command("check rules trip").exit_code == 0

    write_file("trip", light.replace(`"load_kg": 0`, `"load_kg": 401`))
    expect run_command("check rules trip").exit_code == 1
  })
}

test "pairs prints the lesson, whatever the verdict" with scenarios {
  with_tool(() => {
    stdout = lesson(classroom(), Trip.parse(horsebox)).join("\n") + "\n"
    expect stdout.contains("1,100 kg  allowed\n")
    expect run_command("pairs rules trip") == CommandResult { stdout }

    write_file("trip", horsebox.replace(`"B"`, `"b"`))
    expect run_command("pairs rules trip")
      == refused("in the driver's license: the rules define no category b")
  })
}

test "advise prints the advice, and exits as check does" with scenarios {
  with_tool(() => {
    stdout = """
      Verdict: not covered by the license

      Unloading won't pass the license test. Any one of these will:
        - get B96
        - tow another trailer, with a permitted maximum of 1,100 kg

      """
    expect run_command("advise rules trip") == CommandResult { exit_code: 1, stdout }

    light = horsebox.replace("1300", "1100")
    write_file("trip", light)
    expect run_command("advise rules trip") == CommandResult { stdout: "Verdict: allowed\n" }

    write_file("trip", light.replace(`"load_kg": 0`, `"load_kg": 401`))
    expect run_command("advise rules trip").exit_code == 1

    write_file("trip", horsebox.replace(`"B"`, `"b"`))
    expect run_command("advise rules trip")
      == refused("in the driver's license: the rules define no category b")
    expect run_command("advise rules x") == refused("x: no such file or folder")
  })
}

test "bad input gets a message that says where, and no verdict" with scenarios {
  with_tool(() => {
    expect run_command("check rules x") == refused("x: no such file or folder")

    write_file("x", classroom_rules.replace(`"C1": `, `"B": `))
    expect run_command("check x trip") == refused("x: categories.B: appears twice")

    write_file("x", classroom_rules.replace(`["B96"]`, `["B69"]`))
    expect run_command("check x trip") == refused("x: the rules define no category B69")

    write_file("x", horsebox.replace("700", "1301"))
    expect run_command("check rules x") == refused("x: trailer: empty_kg must be from 1 to max_kg")

    write_file("x", horsebox.replace(`"B"`, `"b"`))
    expect run_command("check rules x")
      == refused("in the driver's license: the rules define no category b")
  })
}

test "check refuses a braked limit of null" with scenarios {
  with_tool(() => {
    write_file("trip", horsebox.replace(`"tows_braked_kg": 2000`, `"tows_braked_kg": null`))
    expect run_command("check rules trip") == refused("trip: vehicle.tows_braked_kg: is null")
  })
}

test "advise refuses a code on a line that the rules don't define" with scenarios {
  with_tool(() => {
    write_file("trip", horsebox.replace(`"issued"`, `"codes": ["99"], "issued"`))
    expect run_command("advise rules trip")
      == refused("in the driver's license: the rules define no restriction code 99")
  })
}

test "every command refuses a fixed load that is more than the load" with scenarios {
  with_tool(() => {
    write_file("trip", horsebox.replace(`"load_kg": 0`, `"load_kg": 550, "fixed_kg": 551`))
    for command in ["check", "pairs", "advise"] {
      expect run_command("{command} rules trip")
        == refused("trip: trailer: fixed_kg must be from 0 to load_kg")
    }
  })
}

test "every command refuses a code that restricts nothing, whoever has it" with scenarios {
  lists = each("", `, "needs": []`, `, "limits": [], "needs": [], "medical": true`)
  code = `"61": {"meaning": "daylight only"` + lists + "}, "
  with_tool(() => {
    write_file("rules", classroom_rules.replace(`"78": `, code + `"78": `))
    write_file("restricted", horsebox.replace(`"born"`, `"codes": ["61"], "born"`))
    for command in ["check", "pairs", "advise"] {
      for trip in ["restricted", "trip"] {
        expect run_command("{command} rules {trip}")
          == refused("rules: restriction code 61 has no limit and no need")
      }
    }
  })
}

test "a name in the rules can't control the terminal" with scenarios {
  with_tool(() => {
    write_file("rules", classroom_rules.replace("BE-old", `BE\u001b[2J`))
    expect run_command("check rules trip").stdout.contains("BE\u{fffd}[2J")

    write_file("rules", classroom_rules.replace("B96", `B\u001b[2J`))
    expect run_command("advise rules trip").stdout.contains("get B\u{fffd}[2J")
  })
}

// Changes one byte of one of the files, or cuts the file there.
test "damaged input is explained or refused, and never a panic" (
  damages_rules: Bool,
  position: u16,
  new_byte: u8?,
) {
  var rules = copy classroom_rules, trip = copy horsebox
  edit damaged = if damages_rules { rules } else { trip }
  index = Int(position) % damaged.size
  if new_byte is some(byte) { damaged[index] = byte } else { damaged.truncate(index) }

  book = Rulebook.parse(rules) catch _ { return }
  asked = Trip.parse(trip) catch _ { return }
  lines = explain(book, asked) catch _ { return }
  expect lines[0].starts_with("Verdict: ")
  expect not lesson(book, asked).is_empty()
  expect advice_lines(advise(book, asked), asked.date)[0] == lines[0]
}
