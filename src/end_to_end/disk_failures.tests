// What a command says and leaves when the disk fails or fills up.
import server/scenarios { main_host, read_file_bytes, run_command, write_file }
import ./helpers/commands { overlay, refusal, run_all }
import ./helpers/disk { restore, snapshot, wasted_bytes }
import ./helpers/samples { writing_commands }
import ./helpers/scenes {
  every_layer_and_starting_point, numbered_items, with_catalog, with_trials,
}

test "a discard that has been saved succeeds, even if the trial's file can't be removed"
    with scenarios {
  with_catalog(() => {
    run_all(["start sale", "put sale items z"])
    main_host().edit_disk(disk => disk.denied = ["db/sale.1.overlay"])
    result = run_command("db discard sale")
    expect refusal("rows sale items") == "there's no trial sale"
    expect result.exit_code == 0 and result.stderr.contains("db/sale.1.overlay")

    main_host().edit_disk(disk => disk.denied = [])
    run_all(["start later"])
    expect read_file_bytes("db/sale.1.overlay") is none
  })
}

const may_be_saved = ", but the change may have been saved\n"

test "an update whose last sync fails warns against scaling the prices twice" with scenarios {
  with_catalog(() => {
    run_all(["start sale"])
    main_host().edit_disk(disk => disk.syncs_before_failure = 8)
    result = run_command("db update sale items --scale price=2")
    expect overlay("rows sale items").contains("19.00")
    expect result.exit_code == 1 and result.stderr.ends_with(may_be_saved)
  })
}

test "whichever disk call fails, a command that changed any rows says so" with scenarios {
  set_time_limit(120s)
  sample = each(writing_commands)
  command = "db {sample.arguments}"
  with_trials(() => {
    sample.set_up()
    files = snapshot()
    before = every_layer_and_starting_point()
    printed = run_command(command).stdout
    after = every_layer_and_starting_point()
    var working_calls = 0, has_failed = true
    while has_failed {
      restore(files)
      main_host().edit_disk(disk => disk.failing_calls = [working_calls])
      result = run_command(command)
      has_failed = main_host().edit_disk(disk => replace(edit disk.failing_calls, [])).is_empty()
      working_calls += 1

      shown = every_layer_and_starting_point()
      if result.exit_code == 0 {
        expect result.stdout == printed and shown == after
        continue
      }

      expect (result.exit_code, result.stdout) == (1, "")

      // Until its fold ends, an accepted trial is still there.
      is_made = shown == after
        or (command == "db accept sale" and shown[0] == after[0] and shown[1..] == before[1..])
      if result.stderr.contains("sale is accepted") {
        expect is_made
      } else {
        expect shown == before or (is_made and result.stderr.ends_with(may_be_saved))
      }
    }
  })
}

test "a trial can be discarded after an edit of it has run out of room" with scenarios {
  with_catalog(() => {
    write_file("more.csv", numbered_items(0, 200, "1"))
    run_all(["start sale"])
    main_host().edit_disk(disk => disk.free_bytes = 20_000)
    expect refusal("load sale items more.csv") == `"db/sale.1.overlay": the disk is full`
    expect overlay("discard sale") == "discarded sale\n"
  })
}

test "wherever the disk fills up, a command gives back the room that it didn't commit"
    with scenarios {
  set_time_limit(120s)
  sample = each(writing_commands)
  command = "db {sample.arguments}"
  with_trials(() => {
    sample.set_up()
    files = snapshot()
    for room in 0..100_000 by 300 {
      main_host().edit_disk(disk => disk.free_bytes = room)
      result = run_command(command)
      expect wasted_bytes() == 0
      if result.exit_code == 0 { return }

      expect result.exit_code == 1 and result.stderr.contains("the disk is full")
      main_host().edit_disk(disk => disk.free_bytes = 1_000_000)
      restore(files)
    }

    panic("the command fits in that much room")
  })
}
