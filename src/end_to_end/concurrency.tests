// Commands that run at the same time.
import tasks
import server/scenarios { check_concurrent, run_command }
import ./helpers/commands { overlay, run_all }
import ./helpers/scenes { with_catalog, with_trials }

table Concurrent | arguments: Str {
  read_lower     | "db rows lower items"
  read_upper     | "db rows upper items"
  edit_lower     | "db put lower items a --set price=77"
  edit_upper     | "db delete upper items --where kind=tool"
  start          | "db start other --on lower"
  discard        | "db discard lower"
  read_base      | "db rows base items"
  accept         | "db accept lower"
  rebase_lower   | "db rebase lower"
  rebase_upper   | "db rebase upper"
  reset_lower    | "db reset lower"
  reset_upper    | "db reset upper"
  own_changes    | "db changes lower --own"
  conflicts      | "db conflicts upper"
}

test "two commands at once act as if one ran after the other" (
  first: Concurrent,
  second: Concurrent,
) with scenarios {
  with_catalog(() => {
    run_all(["start lower", "start upper --on lower", "put lower items a --set price=1"])
    reads: List<Text> = ["db rows base items", "db rows lower items", "db rows upper items"]
    check_concurrent(first.arguments, second.arguments, reads: reads)
  })
}

test "reads and an edit go on beside a fold" with scenarios {
  set_time_limit(120s)
  with_trials(() => {
    before = overlay("rows base items")
    shown = overlay("rows sale items")
    commands = [
      "accept sale --step-size 10",
      "rows base items",
      "rows idle items",
      "put busy items z",
    ]
    busy = overlay("rows busy items")
    printed = simulate(only: [], () => tasks.map_index(commands.size, index => {
      if commands[index].starts_with("rows") { return overlay(commands[index]) }

      // A writer that has waited 10 s for a lock says so.
      result = run_command("db {commands[index]}")
      expect result.exit_code == 0
      expect result.stderr.lines().all(line => line.starts_with("waiting for the lock on "))
      result.stdout
    }))

    expect printed[1] == before or printed[1] == shown
    expect printed[2] == before
    expect overlay("rows base items") == shown and overlay("rows busy items") == "{busy}z,,\n"
  })
}
