// Starting, stacking and discarding trials, and the sectors that each one stores.
import server/scenarios { check_all_or_nothing, read_file_bytes }
import ./helpers/commands { overlay, refusal, run_all }
import ./helpers/scenes { items, with_catalog }

test "a stacked trial keeps the rows that it began with" with scenarios {
  with_catalog(() => {
    run_all(["start lower", "put lower items a --set price=1", "start upper --on lower"])
    run_all(["put lower items b --set price=2", "put upper items c --set price=3"])
    expect overlay("rows lower items") == "sku,kind,price\na,tool,1\nb,toy,2\nc,tool,20\n"
    expect overlay("rows upper items") == "sku,kind,price\na,tool,1\nb,toy,4.00\nc,tool,3\n"
  })
}

test "whatever fails, a trial is started whole or not at all" with scenarios {
  with_catalog(() => {
    run_all(["start lower", "put lower items a --set price=1"])
    check_all_or_nothing("db start upper --on lower", reads: ["db space", "db rows upper items"])
  })
}

test "a new price takes one sector, and a trial with its own copy is preserved none"
    with scenarios {
  with_catalog(() => {
    run_all(["start lower", "start idle --on lower", "start busy --on lower"])
    run_all(["put busy items b --set price=4.10", "put lower items a --set price=9.75"])
    expect overlay("space") == """
      layer  on     sectors  preserved  file bytes
      base   -           16          -       8,192
      lower  base         1          0       1,024
      idle   lower        1          1         512
      busy   lower        1          0       1,024

      """
  })
}

// Each trial's name, what it's on, how many sectors it has and how many of those were preserved.
fn sector_counts() -> List<Text> {
  overlay("space").lines()[2..].map(line => line.words().list()[..4].join(" "))
}

test "a trial that's shielded by the one under it is preserved nothing" with scenarios {
  with_catalog(() => {
    run_all(["start sale", "start lower", "start middle --on lower", "start upper --on middle"])
    run_all(["put sale items a --set price=9.75", "accept sale"])
    expect sector_counts() == ["lower base 1 1", "middle lower 0 0", "upper middle 0 0"]
    run_all(["put lower items a --set price=9.25"])
    expect sector_counts() == ["lower base 1 0", "middle lower 1 1", "upper middle 0 0"]
    run_all(["discard lower"])
    expect sector_counts() == ["middle base 1 1", "upper middle 0 0"]
    expect overlay("rows upper items") == items
  })
}

test "discarding a trial removes its file, and the trial on it keeps its rows" with scenarios {
  with_catalog(() => {
    run_all(["start lower", "put lower items a --set price=1", "start upper --on lower"])
    shown = overlay("rows upper items")
    expect read_file_bytes("db/lower.1.overlay") is not none
    expect overlay("discard lower") == "discarded lower\n"
    expect read_file_bytes("db/lower.1.overlay") is none
    expect overlay("rows upper items") == shown and overlay("rows base items") == items
    expect refusal("rows lower items") == "there's no trial lower"
  })
}

test "whatever fails, a trial is discarded whole or not at all" with scenarios {
  with_catalog(() => {
    run_all(["start lower", "put lower items a --set price=1", "start upper --on lower"])
    check_all_or_nothing("db discard lower", reads: ["db changes upper", "db rows upper items"])
  })
}
