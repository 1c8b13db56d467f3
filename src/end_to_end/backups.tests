// Restoring a backup while a command is running.
import file_details
import io
import sim
import server/scenarios { CommandResult, run_command, start_command }
import ./helpers/commands { overlay, run_all }
import ./helpers/disk { on_disk, read_folder }
import ./helpers/samples { every_command }
import ./helpers/scenes { with_catalog, with_trials }

type Restoring = by_renaming | by_link

// Makes "db" a folder that holds `current`, or a link to one, and "backup" one that holds `saved`.
fn Restoring.prepare(self, current: Map<Text, List<u8>>, saved: Map<Text, List<u8>>) {
  on_disk(() => {
    for folder in ["db", "mistake", "backup"] { io.remove_tree("./{folder}") }
    io.make_folders(if self == :by_link { "mistake" } else { "db" })
    if self == :by_link { file_details.make_symlink("mistake", "db") }
    io.make_folders("backup")
    for name, bytes in current { io.save("db/{name}", bytes, durable: false) }
    for name, bytes in saved { io.save("backup/{name}", bytes, durable: false) }
  })
}

// Afterward "db" is the backup, and "mistake" is the folder that it replaced.
fn Restoring.finish(self) {
  on_disk(() => match self {
    :by_renaming => {
      io.rename("db", "mistake")
      io.rename("backup", "db")
    }
    :by_link => {
      io.remove("db")
      file_details.make_symlink("backup", "db")
    }
  })
}

// Restores the backup just before that file operation of the command. Returns none if it has fewer.
fn Restoring.during(self, command: Str, operation: Int) -> CommandResult? {
  (result, restored) =
    sim.pause_at_file_operation(operation, 1m, () => run_command("db {command}"), _ => @finish())
  if restored is none { none } else { result }
}

test "whenever a backup is restored, a running command finishes in the folder that it began in"
    with scenarios {
  set_time_limit(120s)
  sample = each(every_command)
  command = sample.arguments
  way = each(Restoring.all)
  with_trials(() => {
    sample.set_up()
    saved = read_folder("db")
    run_all(["put sale items 020 --set price=0"])
    current = read_folder("db")
    expected = CommandResult { stdout: overlay(command) }
    after = read_folder("db")

    // A command has begun once it has made its first file operation.
    var operation = 2
    loop {
      way.prepare(current, saved)
      result = way.during(command, operation) else break
      expect result == expected
      expect read_folder("db") == saved and read_folder("mistake") == after
      operation += 1
    }

    expect operation > 2
  })
}

test "whenever a backup is restored, a running init leaves it alone" with scenarios {
  way = each(Restoring.all)
  with_trials(() => {
    saved = read_folder("db")
    var operation = 1
    loop {
      way.prepare(Map(), saved)
      result = way.during("init more.csv", operation) else break
      expect read_folder("db") == saved
      expect result.exit_code == if read_folder("mistake").is_empty() { 1 } else { 0 }
      operation += 1
    }

    expect operation > 1
  })
}

test "a command that's waiting for its turn or its input stays in the folder that it began in"
    with scenarios {
  command = each("put sale items z", "load sale items -")
  way = each(Restoring.all)
  with_catalog(() => {
    run_all(["start sale"])
    saved = read_folder("db")
    way.prepare(saved, saved)
    turn = on_disk(() => io.lock("db/"))
    waiting = start_command("db {command}")
    expect waiting.wait_for_exit(1s) is none

    way.finish()
    waiting.type_text("sku,kind,price\nz,,\n")
    waiting.close_input()
    _ = take turn
    expect waiting.wait_for_exit(1m) == 0
    expect run_command("mistake changes sale").stdout == "+ items: z,,\n"
    expect read_folder("db") == saved
  })
}
