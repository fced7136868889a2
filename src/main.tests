// These tests run the real main on a simulated machine.
import server/scenarios { CommandResult, run_command, write_file }
import ./samples { cluster, file, sans }

// In this project, German's oil warning overflows, and French borrows everything.
fn with_project(scene: fn()) {
  scenarios.run(main, autostart: false, () => {
    save("sans.font", sans)
    save("cluster.layout", cluster)
    save("en.messages", `oil = Oil; speed = {n}km; {n} = 0..250`)
    save("de.messages", "fallback en; oil = Oelstand")
    save("fr.messages", "fallback en")
    scene()
  })
}

fn save(file_name: Str, lines: Str) { write_file("car/{file_name}", file(lines)) }

const german_oil = `de cluster/top oil: overflow, 80x10 px in 50x10: "Oelstand"`

test "check lists the problems, and its exit code says whether there are any" with scenarios {
  with_project(() => {
    expect run_command("check car") == CommandResult {
      exit_code: 1,
      stdout: "{german_oil}\n",
      stderr: "1 problem in 6 combinations\n",
    }

    save("de.messages", "fallback en; oil = Oel")
    expect run_command("check car") == CommandResult { stderr: "0 problems in 6 combinations\n" }
  })
}

test "check gives no verdict if a file can't be used, or there's nothing to check" with scenarios {
  with_project(() => {
    write_file("car/de.messages", "fallback en\n")
    write_file("car/odd.font/inside", "")
    expect run_command("check car") == CommandResult {
      exit_code: 2,
      stderr: "de.messages: line 2: the last line isn't [end]\nodd.font: it's a folder\n",
    }

    expect run_command("check car/odd.font").stderr.starts_with("nothing to check")
    expect run_command("check nowhere").exit_code == 2
  })
}
