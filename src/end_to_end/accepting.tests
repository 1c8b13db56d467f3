// Accepting a trial, pausing and resuming its fold, and refusing to undo another.
import server/scenarios { check_all_or_nothing, power_loss, run_command }
import ./helpers/commands { overlay, refusal, run_all }
import ./helpers/scenes { items, repriced, with_catalog, with_trials }

test "accepting a trial changes the database, and no other trial" with scenarios {
  with_catalog(() => {
    run_all(["start sale", "start idle", "start busy", "put sale items a --set price=9.75"])
    run_all(["put busy items b --set price=4.10", "start above --on sale"])
    busy = overlay("rows busy items")
    expect overlay("accept sale") == "accepted sale\n"

    expect overlay("rows base items") == repriced and overlay("rows above items") == repriced
    expect overlay("rows idle items") == items and overlay("rows busy items") == busy
    expect overlay("space") == """
      layer  on    sectors  preserved  file bytes
      base   -          16          -       8,192
      idle   base        1          1         512
      busy   base        1          0       1,024
      above  base        0          0           0

      """
  })
}

test "accepting a stacked trial leaves the one under it as it was" with scenarios {
  with_catalog(() => {
    run_all(["start lower", "put lower items a --set price=9.75", "start upper --on lower"])
    run_all(["delete upper items --where sku=c", "accept upper"])
    expect overlay("rows base items") == "sku,kind,price\na,tool,9.75\nb,toy,4.00\n"
    expect overlay("rows lower items") == repriced
  })
}

test "a paused fold shows the trial's rows, and holds the trials that it reads from"
    with scenarios {
  with_catalog(() => {
    run_all([
      "start lower",
      "put lower items a --set price=9.75",
      "start sale --on lower",
      "start idle",
    ])
    paused = "sale is accepted, with 1 sector left to fold. Accept it again to go on\n"
    expect overlay("accept sale --steps 1") == paused and overlay("space").ends_with(paused)
    expect overlay("rows base items") == repriced and overlay("rows idle items") == items
    for command in ["put sale items z", "put lower items z", "discard sale", "accept idle"] {
      expect refusal(command) == "finish accepting sale first"
    }

    run_all(["start later", "put idle items z"])
    expect overlay("accept sale") == "accepted sale\n"
    expect overlay("rows later items") == repriced and overlay("rows idle items") == "{items}z,,\n"
  })
}

test "a trial doesn't undo an accepted one unless it's told to" with scenarios {
  with_catalog(() => {
    run_all(["start sale", "start sibling", "start early --on sale", "start empty", "accept empty"])
    run_all(["put sale items a --set price=9.75", "start late --on sale", "accept sale"])
    for name in ["sibling", "early"] {
      expect refusal("accept {name}").starts_with("accepting {name} would undo a trial")
    }

    run_all(["put late items z", "accept late"])
    expect overlay("rows base items") == "{repriced}z,,\n"
    run_all(["accept sibling --overwrite"])
    expect overlay("rows base items") == items
  })
}

test "a trial that went on from an accepted snapshot of it undoes nothing" with scenarios {
  with_catalog(() => {
    run_all(["start sale", "put sale items a --set price=9.75", "start snapshot --on sale"])
    run_all(["put sale items z", "accept snapshot", "accept sale"])
    expect overlay("rows base items") == "{repriced}z,,\n"
  })
}

test "whatever fails, accepting shows all of the trial or none, and can be finished"
    with scenarios {
  set_time_limit(120s)
  reads = ["base", "idle", "busy", "lower", "above"].map(name => "db rows {name} items")
  with_trials(() => check_all_or_nothing("db accept sale --step-size 10", reads: reads))
}

fn other_trials() -> List<Text> {
  ["idle", "busy", "lower", "above"].map(name => overlay("rows {name} items"))
}

test "a killed fold resumes to exactly the rows that the trial showed" with scenarios {
  set_time_limit(120s)
  with_trials(() => {
    shown = overlay("rows sale items")
    others = other_trials()
    run_all(["accept sale --steps 0"])
    simulate(() => _ = run_command("db accept sale --step-size 10"))
    expect overlay("rows base items") == shown and other_trials() == others

    // An interrupted commit may be visible without being durable, until the next writer syncs it.
    run_all(["start later"])
    if overlay("space").contains("sale is accepted") {
      expect overlay("rows sale items") == shown
      expect overlay("accept sale --step-size 7") == "accepted sale\n"
    }

    power_loss()
    expect overlay("rows base items") == shown and other_trials() == others
    expect overlay("rows later items") == shown
    expect not overlay("space").contains("sale")
  })
}
