// Which files a writer cuts or removes to free space, and which it leaves alone.
import server/scenarios { power_loss, read_file_bytes, run_command, write_file }
import ./helpers/commands { run_all }
import ./helpers/disk { read_folder, snapshot, wasted_bytes }
import ./helpers/samples { Sample, reset_sale }
import ./helpers/scenes { with_catalog, with_trials }

test "the next writer frees whatever an interrupted command left" with scenarios {
  set_time_limit(120s)
  sample = each(
    Sample("load lower items more.csv"),
    Sample("discard lower"),
    Sample("accept sale"),
    Sample("rebase lower"),
    reset_sale,
  )
  command = "db {sample.arguments}"
  with_trials(() => {
    sample.set_up()
    result = simulate(() => run_command(command))

    // A cut whose sync failed looks done until a power cut undoes it. Only a writer that comes
    // after that can do it again.
    if result.stderr.contains("couldn't free unused space") { power_loss() }
    run_all(["start later"])
    expect wasted_bytes() == 0
  })
}

test "the next writer removes the draft that a killed command left, and no other hidden file"
    with scenarios {
  with_catalog(() => {
    for name in [".overlay-draft-", ".overlay-draft-1.bak", ".1"] { write_file("db/{name}", "") }
    run_all(["start sale"])
    names = read_folder("db").keys()
    simulate(() => _ = run_command("db put sale items z"))
    run_all(["discard sale"])
    expect read_folder("db").keys() == names
  })
}

test "a copy that someone made of a trial's file is kept" with scenarios {
  with_catalog(() => {
    run_all(["start sale", "put sale items z"])
    write_file("db/sale.1 copy.overlay", "a backup")
    run_all(["start later"])
    expect read_file_bytes("db/sale.1 copy.overlay") is not none
  })
}

test "the only files that are removed are those of trials that are gone" with scenarios {
  with_catalog(() => {
    run_all(["start sale", "start kept", "put sale items y", "put kept items z"])
    for name in ["", "sale", "sale.1", "kept copy"] {
      for id in ["", ".", ".0", ".01", ".+1", ".-1", ".2", ".old", ".20270107"] {
        if "{name}{id}" == "sale.1" { continue }
        for suffix in [".overlay", ".start"] { write_file("db/{name}{id}{suffix}", "") }
      }
    }

    for name in ["sale.1", "sale.1.overlay.bak", "old sale.1.overlay"] {
      write_file("db/{name}", "")
    }

    before = snapshot().keys()
    run_all([each("discard sale", "accept sale")])
    expect before.filter(path => read_file_bytes(path) is none)
      == ["db/sale.1.start", "db/sale.1.overlay"]
  })
}

test "a rebase removes just the files that it replaces" with scenarios {
  with_catalog(() => {
    run_all(["start sale", "put sale items z", "rebase sale"])
    for stem in [
      "backup.1", "backup.1.r1", "sale.1.r", "sale.1.r0", "sale.1.r01", "sale.1.r-1",
      "sale.1.r1.old",
    ] {
      write_file("db/{stem}.overlay", "")
    }

    before = snapshot().keys()
    run_all(["rebase sale"])
    expect before.filter(path => read_file_bytes(path) is none).sorted()
      == ["db/sale.1.r1.overlay", "db/sale.1.r1.start"]
  })
}
