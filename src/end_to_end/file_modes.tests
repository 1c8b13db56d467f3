// The modes and groups of the files that commands add to the folder.
import file_details
import file_trees
import io
import sim
import server/scenarios { main_host, remove_file, run_command }
import ../file_names
import ../main
import ./helpers/commands { refusal, run_all }
import ./helpers/disk { Access, access_to_files, on_disk, restore, snapshot }
import ./helpers/samples { Sample, writing_commands }
import ./helpers/scenes { items, with_catalog, with_trials, with_two_prices }

test "a trial doesn't expose a private database's rows" with scenarios {
  with_catalog(() => {
    on_disk(() => for name in io.list_names("db") { file_details.chmod("db/{name}", 0o600) })
    run_all(["start sale", "put sale items a --set price=1"])
    access = access_to_files()
    expect access["sale.1.start"].mode == 0o600 and access["sale.1.overlay"].mode == 0o600
  })
}

fn Access.is_within(self, limit: Access) -> Bool {
  // In a file of another group, anyone but the owner may count as a member, or as not one.
  for_all = limit.mode & (limit.mode >> 3) & 0o7
  allowed = if @group == limit.group { limit.mode } else { (limit.mode & 0o700) | (for_all * 0o11) }
  @mode & ~allowed == 0
}

test "at every moment, a new file lets its owner in, and others no further than the database's does"
    with scenarios {
  set_time_limit(120s)
  sample = each(writing_commands + [Sample("rows sale items")])
  command = "db {sample.arguments}"
  limit = Access { mode: each(0o600, 0o640, 0o604, 0o444, 0o440), group: 7 }
  with_trials(() => {
    sample.set_up()
    main_host().edit_disk(disk => disk.ignores_modes = true)
    on_disk(() => {
      file_details.chown("db/database", none, limit.group)
      file_details.chmod("db/database", limit.mode)
    })

    for lock in ["db/readers.0", "db/readers.1"] { remove_file(lock) }
    files = snapshot()
    before = access_to_files()
    var operation = 1, is_running = true
    while is_running {
      restore(files)
      (result, paused) = sim.pause_at_file_operation(
        operation,
        1m,
        () => run_command(command),
        _ => access_to_files(),
      )
      expect result.exit_code == 0
      is_running = paused is not none
      operation += 1
      for name, access in paused else access_to_files() {
        if before.has(name) {
          expect access == before[name]
        } else if file_trees.is_unfinished(name) {
          expect name.starts_with(".manifest.") and access.is_within(before["manifest"])
        } else {
          expect access.is_within(Access { ..limit, mode: limit.mode | 0o600 })

          // No other command opens a hidden draft.
          expect file_names.is_draft(name) or access.mode & 0o600 == 0o600
        }
      }
    }
  })
}

test "a trial's files are shared as the database's is, as far as the umask allows" with scenarios {
  (mode, unmasked) = each(
    (0o600, 0o600),
    (0o640, 0o640),
    (0o664, 0o664),
    (0o755, 0o644),
    (0o444, 0o644),
    (0o440, 0o640),
    (0o400, 0o600),
  )
  umask = each(0o002, 0o022, 0o077, 0o222)
  with_catalog(() => {
    main_host().edit_disk(disk => disk.default_umask = umask)
    on_disk(() => {
      file_details.chown("db/database", none, 7)
      file_details.chmod("db/database", mode)
    })

    run_all(["start sale", "put sale items z"])
    for name in ["sale.1.start", "sale.1.overlay"] {
      expect access_to_files()[name] == Access { mode: unmasked & ~umask, group: 7 }
    }
  })
}

test "a user who can't give a trial's files the database's group keeps them private"
    with scenarios {
  mode = each(0o640, 0o440)
  with_catalog(() => {
    on_disk(() => {
      for name in io.list_names("db") { file_details.chown("db/{name}", 5, 5) }
      file_details.chown("db/database", 5, 7)
      file_details.chmod("db/database", mode)
    })

    main_host().edit_disk(disk => (disk.user, disk.group) = (5, 5))
    run_all(["start sale", "put sale items z"])
    expect access_to_files()["sale.1.start"] == Access { mode: 0o600, group: 5 }
  })
}

test "a trial can be edited on a disk whose files all have one mode" with scenarios {
  scenarios.run(main.main, autostart: false, files: [("items.csv", items)], () => {
    main_host().edit_disk(disk => disk.fixed_mode = 0o755)
    run_all(["init items.csv", "start sale", "put sale items z"])
  })
}

test "a trial's file that was left read-only stays so" with scenarios {
  with_two_prices(() => {
    on_disk(() => file_details.chmod("db/sale.1.overlay", 0o444))
    expect refusal("put sale items z") == `"db/sale.1.overlay": access is denied`
    expect access_to_files()["sale.1.overlay"].mode == 0o444
  })
}
