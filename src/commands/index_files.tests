// Which files are opened as an index, and what a build may replace, whatever goes wrong.

import sim
import server/scenarios {
  CommandResult, check_all_or_nothing, check_concurrent, main_host, read_file_bytes, run_command,
  start_command, wait, write_file,
}
import ./helpers { header, on_empty_machine, output, refused, sample, sample_v1, with_index }

// What another program might do to a budget, in place.
table Rewrite | rows: Str {
  same_size   | "a,x,30\na,x,40\n"
  longer      | "a,x,30\na,x,40\na,x,50\n"
  shorter     | "a,x,30\n"
}

// Just enough for two parts. Each row has its own amount, and a size that divides a piece's, so
// that bytes which are left over from the last read still pass for rows.
const wide_rows = "department,purpose,amount,note\n"
  + List.filled_by(2048, n => "a,x,{n + 1}.00,".pad_end(1023, '-') + "\n").join("")

// Makes one of the disk's calls fail while a command runs. Returns none if it made too few calls.
fn run_with_failing_call(call: Int, arguments: Str) -> CommandResult? {
  main_host().edit_disk(disk => { disk.failing_calls = [call] })
  outcome = run_command(arguments)
  var has_failed = false
  main_host().edit_disk(disk => {
    has_failed = disk.failing_calls.is_empty()
    disk.failing_calls = []
  })

  if has_failed { outcome } else { none }
}

test "a file that isn't a whole index gives no total" with scenarios {
  with_index(:budget, () => {
    expect run_command("total nowhere") == refused(`"nowhere": no such file or folder`)
    expect run_command("total budget.csv")
      == refused("this isn't an index. Make one with `spending build`")
    saved = read_file_bytes("city") else panic("it was just built")
    write_file("city", saved[..saved.size - 1])
    expect run_command("total city") == refused("the index is damaged. Build it again")
  })
}

test "an index from the first release gives the same answers, and can be replaced" with scenarios {
  with_index(:budget, () => {
    write_file("first", sample_v1)
    write_file("asked.csv", sample)
    for (name, options) in [
      ("total", "-d Safety -p Staff/Overtime"),
      ("split", "--by purpose -d Culture"),
      ("drill", "--cover 100 --top 99 --depth 9"),
      ("totals", "asked.csv"),
    ] {
      expect output("{name} first {options}") == output("{name} city {options}")
    }

    _ = output("build budget.csv -o first")
    expect read_file_bytes("first") == read_file_bytes("city")
  })
}

test "a refused budget leaves the last index as it was" with scenarios {
  with_index(:budget, () => {
    before = read_file_bytes("city")
    expect run_command("build - -o city", "{header}a,x,1\na,x,0.001\n")
      == refused(`line 3: "0.001" isn't an amount in whole cents, such as -1234.50`)
    expect read_file_bytes("city") == before
  })
}

test "a build replaces an empty file, but never a budget" with scenarios {
  with_index(:budget, () => {
    for source in ["budget.csv", "-", "city"] {
      expect run_command("build {source} -o budget.csv", sample)
        == refused(`"budget.csv" isn't an index, so it won't be replaced`)
    }

    expect read_file_bytes("budget.csv") == sample
    write_file("empty", "")
    expect output("build - -o empty", header) == "Indexed 0.00 in 0 lines\n"
  })
}

// As in `export | tee copy.csv | spending build - -o copy.csv`.
test "a budget that arrives at the index's path during a build isn't replaced" with scenarios {
  on_empty_machine(() => {
    write_file("copy.csv", "")
    building = start_command("build - -o copy.csv")
    wait(1s)
    write_file("copy.csv", sample)
    building.type_text(header)
    building.close_input()
    expect building.wait_for_exit(1m) == 1
    expect building.stderr() == refused(`"copy.csv" isn't an index, so it won't be replaced`).stderr
    expect read_file_bytes("copy.csv") == sample
  })
}

test "whenever a budget is rewritten, a build takes one version whole or fails" with scenarios {
  (kind, operation) = (each(Rewrite.all), each(1..=30))
  (first, rewritten) = ("{header}a,x,10\na,x,20\n", "{header}{kind.rows}")
  with_index(:budget, () => {
    versions = [first, rewritten].map(text => output("build - -o i", text))
    last_total = output("total city")
    write_file("new.csv", first)
    (outcome, rewrite) = sim.pause_at_file_operation(
      operation,
      1m,
      () => run_command("build new.csv -o city"),
      _ => write_file("new.csv", rewritten),
    )

    if operation == 30 { expect rewrite is none }  // So no operation was left out.
    if outcome.exit_code == 0 {
      expect versions.has(outcome.stdout) and outcome.stdout == "Indexed {output("total city")}"
    } else {
      // A reader that runs out of bytes too soon calls its file busy.
      expect outcome == refused(`"new.csv": it has changed since it was read`)
        or (kind is :shorter and outcome == refused(`"new.csv": it's busy`))
      expect rewrite is not none and output("total city") == last_total
    }
  })
}

test "whatever fails in a build, the index is the old one or the new one" with scenarios {
  with_index(:budget, () => {
    write_file("new.csv", "{header}a,x,1\n")
    check_all_or_nothing("build new.csv -o city", reads: ["total city"])
  })
}

test "whichever read fails, a build takes the whole budget or keeps the last index" with scenarios {
  command = "STET_CORES={each(1, 2)} build new.csv -o city"
  indexed = CommandResult { exit_code: 0, stdout: "Indexed 2,098,176.00 in 2,048 lines\n" }
  refusals = ["new.csv", "city"].map(name => refused("\"{name}\": the system reported an error"))
  with_index(:budget, () => {
    last_index = read_file_bytes("city") else panic("it was just built")
    write_file("new.csv", wide_rows)
    expect run_command(command) == indexed
    new_index = read_file_bytes("city")

    var endings = List<(CommandResult, List<u8>?)>()
    loop {
      write_file("city", last_index)
      outcome = run_with_failing_call(endings.size, command) else break
      endings.push((outcome, read_file_bytes("city")))
    }

    // The last call isn't a read. It syncs the folder, once the new index is in place.
    expect endings.pop() == (refusals[1], new_index)
    for (outcome, index) in endings {
      expect if outcome == indexed {
        index == new_index
      } else {
        refusals.has(outcome) and index == last_index
      }
    }
  })
}

test "a build and another command at once act as if one ran after the other" with scenarios {
  other = each("build budget.csv -o city", "total city")
  with_index(:budget, () => {
    write_file("new.csv", "{header}a,x,1\n")
    check_concurrent("build new.csv -o city", other, reads: ["total city"])
  })
}
