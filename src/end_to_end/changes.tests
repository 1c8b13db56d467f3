// Listing how a trial differs from another layer, or from its starting point.
import server/scenarios { run_command, write_file }
import ./helpers/commands { overlay, run_all }
import ./helpers/scenes { with_catalog }

test "changes are listed against the layer below, or any other" with scenarios {
  with_catalog(() => {
    write_file("kinds.csv", "kind\ntoy\n")
    run_all(["start lower", "put lower items a --set price=1", "start upper --on lower"])
    expect overlay("changes upper") == ""

    run_all(["delete upper items --where sku=b", "load upper kinds kinds.csv"])
    from_lower = "- items: a,tool,9.50\n+ items: a,tool,1\n"
    from_upper = "- items: b,toy,4.00\n+ kinds: kind\n+ kinds: toy\n"
    expect overlay("changes lower") == from_lower
    expect overlay("changes upper") == from_upper
    expect overlay("changes upper --against base") == from_lower + from_upper
  })
}

test "a long row is listed once, whichever of its pieces change" with scenarios {
  with_catalog(() => {
    long = "x".repeat(9000)
    run_all(["start lower", "put lower items a --set kind={long}", "start upper --on lower"])
    run_all(["put upper items a --set price=9.75"])
    expect overlay("changes lower") == "- items: a,tool,9.50\n+ items: a,{long},9.50\n"
    expect overlay("changes upper") == "- items: a,{long},9.50\n+ items: a,{long},9.75\n"
  })
}

test "the database has no changes of its own, even during a fold" with scenarios {
  with_catalog(() => {
    run_all(["start lower", "start sale --on lower", "put sale items z", "accept sale --steps 0"])
    expect overlay("changes base") == ""
  })
}

test "a trial's own edits stay apart from what happens under it" with scenarios {
  with_catalog(() => {
    run_all(["start lower", "put lower items a --set price=1", "start upper --on lower"])
    run_all(["put upper items b --set price=2", "put upper items b --set price=3"])
    run_all(["put upper items z", "delete upper items --where sku=z", "start sale"])
    for command in ["put lower items x", "discard lower", "put sale items y", "accept sale"] {
      run_all([command])
      expect overlay("changes upper --own") == "- items: b,toy,4.00\n+ items: b,toy,3\n"
    }

    expect run_command("db changes upper --own --against base").exit_code == 2
  })
}
