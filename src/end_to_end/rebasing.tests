// Listing a trial's conflicts, and rebasing it.
import server/scenarios { check_all_or_nothing, run_command, write_file }
import ../main
import ./helpers/commands { load_rows, overlay, refusal, run_all, space_of }
import ./helpers/disk { restore, snapshot, wasted_bytes }
import ./helpers/scenes {
  hammer_at, numbered_items, with_catalog, with_clashing_trials, with_trials,
}

const no_conflicts = "table,key,column,was,trial,under\n"

test "conflicts lists the cells that both sides changed differently, and changes nothing"
    with scenarios {
  with_clashing_trials(() => {
    files = snapshot()
    expect overlay("conflicts counts")
      == "{no_conflicts}items,kite,price,4.00,3.50,3.00\nitems,yoyo,price,,2.50,2.00\n"
    expect overlay("conflicts sale") == no_conflicts
    expect snapshot() == files
  })
}

test "a row that one side deleted and the other changed conflicts, even during a fold"
    with scenarios {
  with_catalog(() => {
    run_all(["start sale", "start counts", "put sale items a --set price=1"])
    run_all(["delete sale items --where sku=b", "put counts items b --set price=2"])
    run_all(["delete counts items --where kind=tool", "accept sale --steps {each(0..4)}"])
    expect overlay("conflicts counts")
      == "{no_conflicts}items,a,,,deleted,changed\nitems,b,,,changed,deleted\n"
  })
}

test "a row that's deleted under a trial is preserved for it, and conflicts once it's scaled"
    with scenarios {
  scenarios.run(main.main, autostart: false, () => {
    write_file("items.csv", "{hammer_at("9.50")}saw,tool,12.00\n")
    write_file("kinds.csv", "kind,label\ntool,Tools\ntoy,Toys\n")
    expect overlay("init items.csv kinds.csv") == "made a database of 5 rows\n"
    expect overlay("start cull") == "started cull on base\n"
    expect overlay("start sale --on cull") == "started sale on cull\n"
    expect overlay("delete cull items --where kind=tool") == "deleted 2 rows\n"
    expect overlay("space") == """
      layer  on    sectors  preserved  file bytes
      base   -          16          -       8,192
      cull   base        1          0       1,024
      sale   cull        1          1         512

      """

    expect overlay("update sale items --where sku=hammer --scale price=1.05 --scale price=0.75")
      == "changed 1 row\n"
    expect overlay("conflicts sale") == "{no_conflicts}items,hammer,,,changed,deleted\n"
    expect overlay("changes sale --against base")
      == "- items: hammer,tool,9.50\n+ items: hammer,tool,7.49\n"
  })
}

const combining_commands: List<Text> = [
  "conflicts upper",
  "rebase upper",
  "rebase upper --prefer trial",
  "rebase upper --prefer under",
]

test "a table that the trial has edited can't be combined with one that's lost or has other columns"
    with scenarios {
  command = each(combining_commands)
  with_catalog(() => {
    run_all(["start lowest", "start lower --on lowest"])
    load_rows("lower", "kinds", ["kind,label"])
    run_all(["start upper --on lower", "put upper kinds toy", "discard lower"])
    run_all(["put upper items a --set price=1", "put lowest items a --set price=2"])
    expect refusal(command)
      == "the trial has edited the table kinds, which the layer under it has lost"
    load_rows("lowest", "kinds", ["kind,title"])
    expect refusal(command) == "the layer under the trial has the table kinds with other columns"

    // An edit that has been undone is none.
    run_all(["delete upper kinds --where kind=toy", "put upper items a --set price=9.50", command])
  })
}

test "a table that both sides made needs the same columns" with scenarios {
  with_catalog(() => {
    run_all(["start lower", "start upper --on lower"])
    load_rows("lower", "kinds", [each("kind", "label,kind", "kind,label,tax")])
    load_rows("upper", "kinds", ["kind,label"])
    expect refusal(each(combining_commands)).contains("the table kinds with other columns")
  })
}

test "a rebase that meets a conflict changes nothing, and says how to go on" with scenarios {
  with_clashing_trials(() => {
    files = snapshot()
    message = refusal("rebase counts")
    expect message.contains("conflicts") and message.contains("--prefer")
    expect run_command("db rebase counts --prefer both").exit_code == 2
    expect snapshot() == files
  })
}

test "--prefer settles just the conflicts" with scenarios {
  with_clashing_trials(() => {
    files = snapshot()
    expect overlay("rebase counts --prefer under") == "rebased counts on sale\n"
    expect overlay("changes counts --own") == """
      - items: hammer,tool,8.55,10
      + items: hammer,tool,8.55,8
      - items: kite,toy,3.00,5
      + items: kite,toy,3.00,4
      + items: rope,tool,1.25,40

      """

    restore(files)
    run_all(["rebase counts --prefer trial"])
    expect overlay("rows counts items") == """
      sku,kind,price,stock
      hammer,tool,8.55,8
      kite,toy,3.50,4
      rope,tool,1.25,40
      saw,tool,10.80,3
      yoyo,toy,2.50,7

      """
  })
}

test "two siblings can both be accepted, once the second is rebased" with scenarios {
  with_catalog(() => {
    run_all(["start sale", "start kinds", "put sale items a --set price=9.75"])
    run_all(["put kinds items a --set kind=toy", "accept sale"])
    expect refusal("accept kinds").contains("rebase")
    expect overlay("rebase kinds") == "rebased kinds on base\n"
    run_all(["accept kinds"])
    expect overlay("rows base items") == "sku,kind,price\na,toy,9.75\nb,toy,4.00\nc,tool,20\n"
  })
}

test "a rebased trial takes the room of a new one with its edits" with scenarios {
  with_trials(() => {
    run_all(["accept sale", "start fresh", "put fresh items 020 --set price=7"])
    for _ in 0..2 {
      run_all(["rebase busy --prefer trial", "rebase idle", "rebase lower"])
      expect space_of("busy") == space_of("fresh")
      expect space_of("idle") == "base 0 0 0" and space_of("lower") == "base 0 0 0"
      expect wasted_bytes() == 0
    }

    // One that equals the database outdates no other.
    run_all(["accept lower", "accept busy"])
  })
}

test "a rebase drops what came from a discarded trial, which the trial on it keeps" with scenarios {
  with_trials(() => {
    run_all(["put above items y", "start later --on above", "put later items z"])
    shown = overlay("rows later items")
    run_all(["discard sale"])
    expect overlay("rebase above") == "rebased above on lower\n"
    expect overlay("rows above items") == "{overlay("rows lower items")}y,,\n"
    expect overlay("rows later items") == shown and space_of("later").starts_with("above ")
    expect overlay("changes later --own") == "+ items: z,,\n"
  })
}

test "a trial keeps its rows when the one under it is rebased on a database that has shrunk"
    with scenarios {
  with_trials(() => {
    run_all(["accept sale", "start later --on above", "accept idle --overwrite"])
    shown = overlay("rows later items")
    run_all(["rebase above"])
    expect overlay("rows above items") == numbered_items(0, 24, "1")
    expect overlay("rows later items") == shown
  })
}

test "whatever fails, a rebase moves both the rows and the starting point, or neither"
    with scenarios {
  set_time_limit(120s)
  with_clashing_trials(() => {
    run_all(["start above --on counts", "put above items z"])
    reads = ["sale", "counts", "above"].flat_map(name => [
      "db rows {name} items",
      "db changes {name} --own",
    ])
    check_all_or_nothing("db rebase counts --prefer under", reads: reads)
  })
}
