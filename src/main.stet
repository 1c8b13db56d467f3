// overlay DIR COMMAND
import cli
import csv
import error
import io
import ./rows
import ./store
import ./tables { Field, Name }
import ./tree { Tree }

// Tries edits above an untouched database, and then discards them or folds them into it.
// A LAYER is a trial's name, or base for the database itself.
data Options {
  folder: cli.File,  // the database's folder
  command: Command,
}

Options is cli.Cli { folder as "DIR", command as "COMMAND" }

type Command =
  | init(files: List<cli.File>)             // make a database, with a table for each CSV file
  | tables(layer: Name)                     // list the tables
  | rows(layer: Name, table: Name, Select)  // print a table as CSV

data Select {
  conditions: List<Field>,  // only the rows that have this value
}

Select is cli.Cli { conditions as "--where COLUMN=VALUE" }

// Returns what to print.
fn run(folder: Path, command: Command) -> Text {
  match command {
    :init(files) => init(folder, files)
    :tables(layer) => list_tables(folder, layer)
    :rows(layer, table_name, select) => list_rows(folder, layer, table_name, select.conditions)
  }
}

fn init(folder: Path, files: [cli.File]) -> Text {
  var contents = Tree.empty(), count = 0
  for file in files {
    (path, file_name) = file.text().cut_last('/')
    name = Name.of((file_name else path).trim_suffix(".csv"))
      else fail error.other("{file} can't name a table. Use letters, digits, _ and - before .csv")
    count += tables.import_csv(edit contents, name, io.read_text(file.path()))
  }

  store.create(folder, contents)
  "made a database of {count.with_noun("row", "rows")}\n"
}

fn list_tables(folder: Path, layer: Name) -> Text {
  database = store.open_to_read(folder)
  contents = Tree.over(database.view(database.layer(layer)))
  rows.table_names(contents).map(name => "{name}\n").join("")
}

fn list_rows(folder: Path, layer: Name, table_name: Name, conditions: [Field]) -> Text {
  database = store.open_to_read(folder)
  contents = Tree.over(database.view(database.layer(layer)))
  target = tables.open(contents, table_name)
  var output = ""
  csv.add_exact_row(edit output, target.columns, ',', :lf)
  target.select(contents, conditions, row => csv.add_exact_row(edit output, row, ',', :lf))
  output
}

fn main() -> u8 {
  options = cli.read<Options>("overlay") catch e { return cli.report(e) }
  output = run(options.folder.path(), options.command) catch e {
    return io.report(1, "overlay: {e}")
  }

  io.with_stdout(add => add(output)) catch e {
    return io.report(3, "overlay: output was lost: {e}")
  }

  0
}
