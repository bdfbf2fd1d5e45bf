// These tests run the real main on a simulated machine.
import server/scenarios { CommandResult, run_command, start_command }

// U2 has to wait for BA's chute and then merge, and LH has more bags than both chutes can hold.
const crowded = """
  \{
    "early_store": 50,
    "chutes": [\{"id": "A1", "max_bags": 100}, \{"id": "A2", "max_bags": 100}],
    "flights": [
      \{"id": "U22", "airline": "U2", "opens": "23:30", "closes": "01:30+1", "bags": [
        \{"at": "23:35", "count": 30}, \{"at": "23:50", "count": 5, "category": "priority"},
        \{"at": "23:55", "count": 9, "category": "transfer"}
      ]},
      \{"id": "BA1", "airline": "BA", "opens": "22:00", "closes": "23:40", "latest_opening": "22:00",
        "bags": [\{"at": "21:00", "count": 20}, \{"at": "22:30", "count": 130}]},
      \{"id": "LH3", "airline": "LH", "opens": "09:00", "closes": "11:00",
        "bags": [\{"at": "10:00", "count": 201}]}
    ]
  }
  """

const one_flight = """
  \{"early_store": 7, "chutes": [\{"id": "A1", "max_bags": 100}], "flights": [
    \{"id": "BA1", "airline": "BA", "opens": "05:00", "closes": "07:00",
      "bags": [\{"at": "04:00", "count": 7}]}
  ]}
  """

fn with_tool(scene: fn()) {
  scenarios.run(main, autostart: false, files: [("in", crowded)], scene)
}

test "the sheet has times, merges and uncovered flights" with scenarios {
  sheet = """
    Flight  Opens  Closes   Chute  Bags                  Notes
    BA1     22:00  23:40    A1     100 local
                            A2     50 local
    U22     23:40  01:30+1  A1     30 local, 5 priority  opens 10 min late; may merge priority+local
                            A2     9 transfer

    UNCOVERED: LH3, 09:00 to 11:00, 201 bags

    Airline  Flights  Uncovered  Merged  Delayed  Minutes
    BA             1          0       0        0        0
    LH             1          1       0        0        0
    U2             1          0       1        1       10

    Early bag store: peak 30 of 50 at 23:35
    """
  with_tool(() => {
    expect run_command("in") == CommandResult { exit_code: 1, stdout: sheet + "\n" }
  })
}

test "a plan can be printed as JSON" with scenarios {
  expected = `{"flights":[{"flight":"BA1","opens":"05:00","closes":"07:00","delay_minutes":0,`
    + `"may_merge":[],"chutes":[{"chute":"A1","bags":{"local":7,"transfer":0,"priority":0}}]}],`
    + `"uncovered":[],"airlines":[{"airline":"BA","flights":1,"uncovered":0,"merged":0,`
    + `"delayed":0,"delay_minutes":0}],"store":{"size":7,"peak":7,"peak_at":"04:00"}}`
  with_tool(() => {
    run = run_command(each("--json", "--json -"), input: one_flight)
    expect run.exit_code == 0 and run.stdout.words().list().join("") == expected
  })
}

test "a store that early bags overfill is reported" with scenarios {
  with_tool(() => {
    run = run_command("", input: one_flight.replace(`"early_store": 7`, `"early_store": 6`))
    expect run.exit_code == 1
    expect run.stdout.ends_with("peak 7 of 6 at 04:00 OVERFULL, even with no delays\n")
  })
}

test "a name can't put control characters on the sheet" with scenarios {
  with_tool(() => {
    input = crowded.replace("LH3", `\u001b`).replace("BA1", `\u001b` + "x").replace("A2", `\u001b`)
    run = run_command("", input: input)
    expect run == CommandResult {
      exit_code: 2,
      stderr: "chutes: \"chutes[1].id\": must be visible words, with one space between them\n",
    }
  })
}

test "bad input is refused with 2" with scenarios {
  with_tool(() => {
    expect run_command("x")
      == CommandResult { exit_code: 2, stderr: "chutes: \"x\": no such file or folder\n" }
    expect run_command("", input: crowded.replace("A2", "A1"))
      == CommandResult { exit_code: 2, stderr: "chutes: two chutes are named A1\n" }
    expect run_command("--fast").exit_code == 2
    expect run_command("--help").stdout.contains("usage")
  })
}

test "a reader that goes away ends the tool with 141" with scenarios {
  with_tool(() => {
    process = start_command("in")
    process.close_output()
    expect process.wait_for_exit(1m) == 141
  })
}
