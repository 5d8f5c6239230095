// Each mistake's message and exit code.
import server/scenarios { CommandResult, run_command, write_file }
import ../main { printed, tower, with_tool, write_site }

test "each mistake has a message and an exit code" with scenarios {
  with_tool(() => {
    write_file("typo", "speed 2.5\njerk 0\n")
    expect run_command("typo G 1") == CommandResult {
      exit_code: 1,
      stderr: "ride: typo: line 2: the jerk limit has to be above 0\n",
    }

    expect run_command("tower G 13")
      == CommandResult { exit_code: 1, stderr: "ride: tower has no floor 13\n" }
    expect run_command("lost G 1")
      == CommandResult { exit_code: 2, stderr: "ride: lost: no such file or folder\n" }
    expect run_command("tower G").exit_code == 2
    expect run_command("tower G 1 --step 0")
      == CommandResult { exit_code: 2, stderr: "ride: --step: has to be above 0 (see --help)\n" }
    expect printed("--help").contains("usage")
  })
}

test "a file that isn't UTF-8 is refused, even if the bad byte is in a comment" with scenarios {
  with_tool(() => {
    write_file("latin", concat([tower, "# m/s", [0xb2]]))
    expect run_command("latin G 1")
      == CommandResult { exit_code: 2, stderr: "ride: latin: it isn't UTF-8 text\n" }
  })
}

test "a mistake in leveling is reported, even for a trip that doesn't move" with scenarios {
  with_tool(() => {
    arguments = each("site A B", "site A A")
    write_site("braking 0.4\nleveling 0.2 0.081999", "0", "30")
    expect run_command(arguments) == CommandResult {
      exit_code: 1,
      stderr: "ride: site: line 5: the leveling distance has to be at least 0.082 m, "
        + "to stop from leveling speed\n",
    }

    write_site("leveling 2.5 10", "0", "30")
    expect run_command(arguments) == CommandResult {
      exit_code: 1,
      stderr: "ride: site: line 4: the leveling speed has to be below the speed limit\n",
    }
  })
}

test "a level time needs a leveling line, whichever trip is asked for" with scenarios {
  with_tool(() => {
    write_site(each("braking 0.8", ""), "0", "30")
    expect run_command("site {each("A B", "A A", "A C")} --level-time 2")
      == CommandResult { exit_code: 1, stderr: "ride: site: --level-time needs a leveling line\n" }
  })
}

test "a floor's name in the wrong case is an unknown floor" with scenarios {
  with_tool(() => {
    write_site("", "0", "30")
    expect run_command("site A b")
      == CommandResult { exit_code: 1, stderr: "ride: site has no floor b\n" }
  })
}

test "a missing limit is reported before a leveling speed that's too high" with scenarios {
  with_tool(() => {
    write_file("site", "leveling 3 10\nspeed 2.5\nacceleration 1\nfloor A 0\nfloor B 30\n")
    expect run_command("site A B")
      == CommandResult { exit_code: 1, stderr: "ride: site: the jerk limit is missing\n" }
  })
}
