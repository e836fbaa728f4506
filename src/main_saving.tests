// Runs the command while its writes fail, the power goes or another run saves the same files.

import tasks
import server/scenarios { CommandResult, check_all_or_nothing, check_concurrent }
import server/scenarios { read_file, run_command, write_file }
import ./legacy
import ./main { saved_at, set_mode, with_tool, yesterday }

test "whatever fails, the schedule is the old one or the new one" with scenarios {
  with_tool(() => check_all_or_nothing("triangle out"))
}

test "two runs at once act as if one ran after the other" with scenarios {
  with_tool(() => check_concurrent("triangle out", "steady out"))
}

test "a failed write stops the run, after the earlier weeks and before SCHEDULE" with scenarios {
  with_tool(() => {
    write_file("out.week2", yesterday)
    set_mode("out.week2", 0o400)
    expect run_command("triangle out --acclimate 50 --weeks 3")
      == CommandResult { exit_code: 3, stderr: "reefpack: \"./out.week2\": access is denied\n" }
    expect legacy.play(saved_at("out.week1"))[0][720] == 450
    expect read_file("out.week2") == yesterday and read_file("out.week3") is none
    expect read_file("out") == yesterday
  })
}

const ramp_suffixes: List<Text> = [".week1", ".week2", ""]

// A two-week ramp's files, in the order in which they're written.
fn ramp_at(name: Str) -> List<List<u8>> { ramp_suffixes.map(suffix => saved_at("{name}{suffix}")) }

test "whatever fails, each file of a ramp is whole, and they're replaced in order" with scenarios {
  set_time_limit(120s)
  with_tool(() => {
    expect run_command("triangle wanted --acclimate 50 --weeks 2").exit_code == 0
    for suffix in ramp_suffixes { write_file("./out{suffix}", yesterday) }
    ran = simulate(() => run_command("triangle out --acclimate 50 --weeks 2"))

    (found, wanted) = (ramp_at("out"), ramp_at("wanted"))
    done = found.count(contents => contents != yesterday.bytes)
    expect found[..done] == wanted[..done]
    expect done == 3 or (ran.exit_code != 0 and ran.stdout == "")
  })
}

test "two ramps at once leave each file whole, from one or the other" with scenarios {
  set_time_limit(120s)
  designs = ["triangle", "steady"]
  with_tool(() => {
    for name in designs {
      expect run_command("{name} {name}.bin --acclimate 50 --weeks 2").exit_code == 0
    }

    runs = simulate(only: [], () => tasks.map_index(2, index => {
      run_command("{designs[index]} out --acclimate 50 --weeks 2")
    }))

    expect runs.all(ran => ran.exit_code == 0)
    for index, contents in ramp_at("out") {
      expect designs.any(name => ramp_at("{name}.bin")[index] == contents)
    }
  })
}

test "a ramp and a plain run at once act as if one ran after the other" with scenarios {
  set_time_limit(120s)
  with_tool(() => check_concurrent("triangle out --acclimate 50 --weeks 2", "steady out"))
}
