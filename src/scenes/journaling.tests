// Keeping a journal, on disks that work and disks that don't, and reading it with `account`.
import random
import server/scenarios { CommandResult, becomes_true, power_loss, read_file, remove_file }
import server/scenarios { run_command, set_disk_fault, start_command, wait, write_file }
import ../main { with_tool }
import ./maps { ada_does_half, ada_does_it_all, ada_sets_out, high, valley }
import ./steps { account_so_far, journaled, resumed, say }

test "a new pass that's refused leaves no file, and changes none" with scenarios {
  with_tool(() => {
    options = each(
      "--journal high.map --account new",
      "--journal new --account high.map",
      "--journal new --account new",
      "--journal new --account nowhere/new",
      "--journal nowhere/new --account new",
    )

    result = run_command("dispatch elm.map {options}", input: ada_does_it_all)
    expect result.exit_code == 2 and result.stdout == "" and result.stderr.contains("can't create")
    expect read_file("new") is none and read_file("high.map") == high
  })
}

test "only one dispatcher at a time has a journal" with scenarios {
  with_tool(() => {
    first = start_command(journaled)
    say(first, ada_does_half, ada_sets_out)
    in_use = CommandResult {
      exit_code: 2,
      stderr: "plow: can't use the journal: another dispatcher is using it\n",
    }

    expect run_command(resumed, input: "Bo ping") == in_use
    wait(1s)
    first.signal(:kill)
    _ = first.wait_for_exit(1s)

    rivals = List.filled_by(3, _ => start_command(resumed))
    wait(1s)
    expect rivals.count(rival => rival.exit_code() == 2) == 2
    winner = rivals.first_where(rival => rival.exit_code() is none) else panic("one is left")
    say(winner, "Ada ready Mill 450", "Ada job from Mill: plow Elm to Yard")
  })
}

test "with a journal, a signal or the end of input only pauses the pass" with scenarios {
  with_tool(() => {
    plow = start_command(journaled)
    say(plow, ada_does_half, ada_sets_out)
    is_signal = each(true, false)
    if is_signal { plow.signal(each(:int, :term, :hup)) } else { plow.close_input() }
    expect plow.wait_for_exit(1s) == 1 and plow.stderr() == ""

    why = if is_signal { "it was interrupted" } else { "the radio closed" }
    account = account_so_far()
    expect account.exit_code == 1 and account.stdout.starts_with("The pass is paused: {why}.\n")
    expect plow.stdout() == "{ada_sets_out}\n\n{account.stdout}"
  })
}

test "with a journal, lost output only pauses the pass" with scenarios {
  with_tool(() => {
    plow = start_command(journaled)
    plow.close_output()
    plow.type_text("Ada ready Yard 500\n")
    expect plow.wait_for_exit(1s) == 3
    expect plow.stderr().contains("The pass is paused: the radio closed.")
    expect account_so_far().stdout.starts_with("The pass is paused: the radio closed.")
  })
}

test "a pass that's cleared, ended or given up sends the crews home, and its journal says so"
    with scenarios {
  with_tool(() => {
    (input, why, exit_code) = each(
      (ada_does_it_all, "every lane is cleared", 0),
      ("office end\n", "the office ended it", 1),
      ("Ada ready Yard 500\n", "no truck could do what remains", 1),
    )

    plow = start_command(journaled)
    plow.type_text(input)
    expect plow.wait_for_exit(1h) == exit_code
    account = account_so_far()
    expect account.exit_code == exit_code and account.stdout.starts_with("The pass ended: {why}.")
    expect plow.stdout().ends_with("all done\n\n{account.stdout}")
  })
}

test "account follows a pass that's running, and changes nothing" with scenarios {
  with_tool(() => {
    plow = start_command(journaled)
    say(plow, ada_does_half, ada_sets_out)
    wait(1s)
    before = read_file("night")
    account = account_so_far()
    expect account.exit_code == 1 and account.stdout.starts_with("The pass is still going.")
    expect account.stdout.contains("Cleared: 1 lane,")
    wait(30s)
    expect account_so_far() == account and read_file("night") == before
  })
}

test "account refuses a bad journal or map" with scenarios {
  with_tool(() => {
    _ = run_command(journaled, input: ada_does_half)
    write_file("damaged", (read_file("night") else "").replace("450", "451"))
    (files, reason) = each(
      ("elm.map missing", "no such file"),
      ("elm.map elm.map", "isn't a journal"),
      ("elm.map damaged", "damaged at line"),
      ("high.map night", "different map"),
      ("night night", "map line 1"),
    )

    result = run_command("account {files}")
    expect result.exit_code == 2 and result.stdout == "" and result.stderr.contains(reason)
  })
}

test "the plows go on while the journal fails, and it catches up within a second" with scenarios {
  with_tool(() => {
    write_file("mount/earlier", "")
    plow = start_command("dispatch elm.map --journal mount/night --silence 90s")
    say(plow, "Ada ready Yard 500", ada_sets_out)
    wait(1s)
    set_disk_fault(each(:full, :error, :stalled("mount")))
    plow.type_text("Ada cleared Elm to Mill 450\n" + "Ada ping\n".repeat(2000))
    wait(91s)
    expect plow.stdout().ends_with("Ada stop: fell silent\n")
    say(plow, "Bo ready Mill 500", "Bo job from Mill: plow Elm to Yard")
    expect plow.stderr().count("plow: can't write the journal: ") == 1

    set_disk_fault(:ok)
    wait(1s)
    if each(true, false) {
      plow.close_input()
      expect plow.wait_for_exit(1s) == 1
    }

    power_loss()
    account = run_command("account elm.map mount/night").stdout
    expect account.contains("Cleared: 1 lane,") and account.contains("Bo has it in hand")
  })
}

test "all done doesn't wait for a journal that's behind, and the exit code is 3" with scenarios {
  with_tool(() => {
    write_file("mount/earlier", "")
    plow = start_command("dispatch elm.map --journal mount/night")
    say(plow, "Ada ready Yard 500", ada_sets_out)
    wait(1s)
    set_disk_fault(each(:full, :error, :stalled("mount")))
    plow.type_text("Ada ping\n".repeat(2000) + each("office end\n", ada_does_it_all))
    expect becomes_true(1s, () => plow.stdout().contains("all done\n\nThe pass ended: "))
    expect plow.wait_for_exit(6s) == 3
    expect plow.stderr().ends_with("plow: the journal lacks the last of the pass\n")
  })
}

test "a file that has taken the journal's place isn't written to" with scenarios {
  with_tool(() => {
    plow = start_command(journaled)
    say(plow, "Ada ready Yard 500", ada_sets_out)
    wait(1s)
    remove_file("night")
    write_file("night", valley)
    plow.close_input()
    expect plow.wait_for_exit(6s) == 3 and read_file("night") == valley
  })
}

// Changes the file in place, as `cp` does, so that it's still the same file.
fn overwrite(name: Str, text: Str) {
  scenarios.main_host().edit_disk(disk => disk.files[name] = copy text.bytes)
}

test "a journal that's overwritten in place gets a complaint, and is left alone" with scenarios {
  with_tool(() => {
    _ = run_command("dispatch elm.map --journal old", input: "Ada ping\n".repeat(200))
    plow = start_command(journaled)
    say(plow, ada_does_half, ada_sets_out)
    wait(1s)
    other = each(read_file("old"), read_file("night")?.replace("\n", "\r\n")) else ""
    overwrite("night", other)

    say(plow, "Ada ready Mill 450", "Ada job from Mill: plow Elm to Yard")
    plow.close_input()
    expect plow.wait_for_exit(6s) == 3 and read_file("night") == other
    expect plow.stderr().starts_with("plow: can't write the journal: ")
  })
}

// Changes the journal in some way that moves or alters its last saved entry.
fn spoiled(night: Str, edit rng: random.Rng) -> Text {
  end = night.find_last_bytes("}\n#") else panic("an entry has been saved")
  start = night[..end].cut_last('\n').0.size + 1
  at = rng.between(0, end)
  match rng.below(5) {
    0 => night[..at]
    1 => night[..at] + night[at + 1..] + valley
    2 => night[..at] + " " + night[at..]
    3 => night[..max(at, start)] + "?" + night[max(at, start) + 1..]
    else => valley.repeat(rng.between(1, 20))
  }
}

test "however a journal is overwritten, it's left alone until the right contents come back" (
  seed: u32,
) with scenarios {
  with_tool(() => {
    var rng = random.new(seed), plow = start_command(journaled)
    say(plow, "Ada ping\n".repeat(rng.below(5)) + "Ada ready Yard 500", ada_sets_out)
    if rng.chance(0.5) {
      plow.close_input()
      expect plow.wait_for_exit(1s) == 1
      plow = start_command(resumed)
    }

    // It may happen between two writes, or while the very last is being synced.
    wait(1s)
    is_mid_write = rng.chance(0.5)
    last_words = "Ada cleared Elm to Mill 450\noffice end\n"
    if is_mid_write {
      set_disk_fault(:slow(200ms))
      plow.type_text(last_words)
      wait(100ms)
    }

    night = read_file("night") else panic("there's a journal")
    other = spoiled(night, edit rng)
    overwrite("night", other)
    if not is_mid_write { plow.type_text(last_words) }
    wait(2s)
    expect read_file("night") == other and plow.stdout().contains("all done\n")
    expect plow.stderr().count("plow: can't write the journal: ") == 1

    if rng.chance(0.5) {
      expect plow.wait_for_exit(6s) == 3 and read_file("night") == other
    } else {
      overwrite("night", night)
      expect plow.wait_for_exit(2s) == 1 and plow.stdout().ends_with(account_so_far().stdout)
      expect account_so_far().stdout.contains("Cleared: 1 lane,")
    }
  })
}
