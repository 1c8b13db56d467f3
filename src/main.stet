// overlay DIR COMMAND
import cli
import csv
import decimal { Places }
import error
import io
import unicode
import ./amounts
import ./arguments { Pairs, Word }
import ./file_names
import ./merging { Side }
import ./rebasing
import ./rows
import ./sectors
import ./stack
import ./store { open_folder }
import ./tables { Edit, Name }
import ./tree { Tree }

// Tries edits above an untouched database, and then discards them or folds them into it.
// A LAYER is a trial's name, or base for the database itself.
data Options {
  folder: cli.File,  // the database's folder
  command: Command,
}

Options is cli.Cli { folder as "DIR", command as "COMMAND" }

type Command =
  | init(files: List<cli.File>)  // make a database, with a table for each CSV file
  | tables(layer: Name)  // list the tables
  | rows(layer: Name, table: Name, Select)  // print a table as CSV
  | start(trial: Name, Start)  // begin a trial
  | load(trial: Name, table: Name, file: cli.FileOrDash)  // add or replace rows from CSV
  | put(trial: Name, table: Name, key: Word, Put)  // add or change one row
  | update(trial: Name, table: Name, Update)  // change many rows
  | delete(trial: Name, table: Name, Delete)  // remove rows
  | changes(trial: Name, Changes)  // list a trial's changed rows
  | conflicts(trial: Name)  // list a trial's edits that clash with the layer under it
  | rebase(trial: Name, Rebase)  // combine a trial's own edits with the layer under it
  | reset(trial: Name)  // take back all of a trial's own edits
  | space  // show the space that each layer uses
  | accept(trial: Name, Accept)  // fold a trial into the database, or resume that
  | discard(trial: Name)  // throw a trial away

data Select {
  conditions: Pairs,  // only the rows that have this value
}

Select is cli.Cli { conditions as "--where COLUMN=VALUE" }

data Start {
  on: Name = "base",  // the layer to stack it on
}

Start is cli.Cli { on as "--on LAYER" }

data Put {
  fields: Pairs,  // give a cell this value
}

Put is cli.Cli { fields as "--set COLUMN=VALUE" }

data Update {
  conditions: Pairs,  // only the rows that have this value
  fields: Pairs,      // give a column this value
  factors: Pairs,     // multiply a column's numbers, as in price=1.05
  places: Places?,    // round those to N decimal places, and not to as many as each had
}
  where places is none or not factors.is_empty(), "--places needs --scale",
    fields.size + factors.size > 0, "--set or --scale is needed"

Update is cli.Cli {
  conditions as "--where COLUMN=VALUE"
  fields as "--set COLUMN=VALUE"
  factors as "--scale COLUMN=FACTOR"
}

data Delete {
  conditions: Pairs,  // the rows that have this value
} where not conditions.is_empty(), "--where is needed"

Delete is cli.Cli { conditions as "--where COLUMN=VALUE" }

data Changes {
  against: Name?,  // the layer to compare it with, if not the one that it's stacked on
  own: Bool,       // compare it with its starting point, to list just its own edits
} where against is none or not own, "--own can't be used with --against"

Changes is cli.Cli { against as "--against LAYER" }

data Rebase {
  prefer: Side?,  // the side that wins each conflict
}

Rebase is cli.Cli { prefer as "--prefer SIDE" }

data Accept {
  overwrite: Bool,  // even if that undoes a trial that was accepted since this one began
  steps: Size?,  // pause after N steps
  step_size: StepSize = 16_384,  // how many sectors a step moves
}

type StepSize = Int where it >= 1

Accept is cli.Cli { step_size as "--step-size SECTORS" }

// Returns what to print. Printing waits until the locks are gone, so that a slow pipe holds up no
// other command.
fn run(path: Path, command: Command) -> Text {
  // Only accept folds anything into the database.
  claim if command is not :accept(_, _) {
    stack.Stack.begin_fold never called and store.Store.fold_step never called
  }

  // A fold changes what the database shows, so only a user who can write its file begins one.
  claim before stack.Stack.begin_fold(_, _) {
    io.Folder.open_to_write(_, file_names.database) returned _
  }

  // A read doesn't take the writers' lock, and saves nothing.
  claim if command is :tables(_) | :rows(_, _, _) | :changes(_, _) | :conflicts(_) | :space {
    store.open_to_write never called
      and store.Store.commit never called
      and store.Store.open_trial_file never called
      and io.File.write_at never called
      and io.File.resize never called
  }

  // An accepted trial is only undone if the user asked for that.
  claim before store.Store.accept(_, name, may_overwrite) {
    command is :accept(asked, flags) and name == asked and may_overwrite == flags.overwrite
  }

  // A side is only preferred if the user asked for that.
  claim before rebasing.apply(_, _, _, preferred) {
    command is :rebase(_, flags) and preferred == flags.prefer
  }

  // No command hides a commit that failed.
  claim if succeeds { store.Store.commit never failed }

  // Starting a trial copies no sector, for it or for any other.
  claim if command is :start(_, _) { sectors.Batch.write_to never called }

  // Files are only written or removed where the store's claims say what may be.
  claim never uses files except [
    files.read,
    io.File.lock,
    io.Folder.lock,
    io.Folder.sync,
    store.create,
    store.open_folder,
    store.open_readers_lock,
    store.Store.check_writable,
    store.Store.write,
    store.Store.keep_originals,
    store.Store.write_next_file,
    store.Store.overwrite,
    store.Store.commit,
    store.Store.free_unused_space,
  ]

  // The folder is opened before any wait, for a lock or for input, during which it could be
  // replaced.
  match command {
    :init(files) => init(path, files)
    :tables(layer) => list_tables(open_folder(path), layer)
    :rows(layer, table_name, select) =>
      list_rows(open_folder(path), layer, table_name, select.conditions)
    :start(trial, options) => start(open_folder(path), trial, options.on)
    :load(trial, table_name, file) => load(open_folder(path), trial, table_name, file)
    :put(trial, table_name, key, options) =>
      put(open_folder(path), trial, table_name, key, options.fields)
    :update(trial, table_name, options) => update(open_folder(path), trial, table_name, options)
    :delete(trial, table_name, options) =>
      delete(open_folder(path), trial, table_name, options.conditions)
    :changes(trial, options) => list_changes(open_folder(path), trial, options)
    :conflicts(trial) => list_conflicts(open_folder(path), trial)
    :rebase(trial, options) => rebase(open_folder(path), trial, options.prefer)
    :reset(trial) => reset(open_folder(path), trial)
    :space => show_space(open_folder(path))
    :accept(trial, options) => accept(open_folder(path), trial, options)
    :discard(trial) => discard(open_folder(path), trial)
  }
}

fn init(folder: Path, files: [cli.File]) -> Text {
  var contents = Tree.empty(), names = Set<Text>(), count = 0
  for file in files {
    (path, file_name) = file.text().cut_last('/')
    name = Name.of((file_name else path).trim_suffix(".csv"))
      else fail error.other("{file} can't name a table. Use letters, digits, _ and - before .csv")
    if not names.add(name) { fail error.other("two files name the table {name}") }

    text = io.read_text(file.path())
    count += tables.import_csv(edit contents, name, text) catch e {
      fail error.other("in {file}: {e}")
    }
  }

  store.create(folder, contents) catch error.Error { code: "invalid", .. } {
    // The folder is renamed into place, which can't be done to . or .., or with too long a name.
    fail error.other("can't make a database at {folder.display()}: name a new folder for it")
  }

  "made a database of {row_count(count)}\n"
}

fn list_tables(take folder: io.Folder, layer: Name) -> Text {
  database = store.open_to_read(folder)
  rows.table_names(database.contents(layer)).map(name => "{name}\n").join("")
}

fn list_rows(take folder: io.Folder, layer: Name, table_name: Name, conditions: Pairs) -> Text {
  database = store.open_to_read(folder)
  contents = database.contents(layer)
  target = tables.open(contents, table_name)
  var output = ""
  csv.add_exact_row(edit output, target.columns, ',', :lf)
  target.select(
    contents,
    arguments.fields(conditions),
    row => csv.add_exact_row(edit output, row, ',', :lf),
  )
  output
}

fn start(take folder: io.Folder, trial: Name, parent: Name) -> Text {
  store.as_writer(folder, (edit database) => database.start(trial, parent))
  "started {trial} on {parent}\n"
}

fn load(take folder: io.Folder, trial: Name, table_name: Name, file: cli.FileOrDash) -> Text {
  // The input may come from another command, so it's read before any lock is taken.
  text = io.reader_or_stdin(file.path()).read_all().into_text()
    else fail error.other("the rows aren't UTF-8")
  count =
    edit_trial(folder, trial, (edit contents) => tables.import_csv(edit contents, table_name, text))
  "loaded {row_count(count)}\n"
}

fn put(take folder: io.Folder, trial: Name, table_name: Name, key: Word, fields: Pairs) -> Text {
  edit_trial(folder, trial, (edit contents) => {
    tables.open(contents, table_name).put(edit contents, key.text(), arguments.fields(fields))
  })

  "put 1 row\n"
}

fn update(take folder: io.Folder, trial: Name, table_name: Name, options: Update) -> Text {
  var edits =
    arguments.fields(options.fields).map(((column, value)) => (copy column, Edit.set(value)))
  var by_column = Map<Text, List<amounts.Amount>>()
  for (column, text) in arguments.fields(options.factors) {
    factor =
      amounts.parse(text) else fail error.other("the factor {text} isn't a number such as 1.05")
    by_column.get_or_insert(column, []).push(factor)
  }

  for column, factors in by_column { edits.push((column, :scale(factors, options.places))) }

  count = edit_trial(folder, trial, (edit contents) => {
    tables.open(contents, table_name)
      .update(edit contents, arguments.fields(options.conditions), edits)
  })

  "changed {row_count(count)}\n"
}

fn delete(take folder: io.Folder, trial: Name, table_name: Name, conditions: Pairs) -> Text {
  count = edit_trial(folder, trial, (edit contents) => {
    tables.open(contents, table_name).delete(edit contents, arguments.fields(conditions))
  })

  "deleted {row_count(count)}\n"
}

fn edit_trial<R: Owned, E>(
  take folder: io.Folder,
  trial: Name,
  work: fn(edit Tree) -> R fails E,
) -> R {
  store.as_writer(folder, (edit database) => database.change(trial, work))
}

fn list_changes(take folder: io.Folder, trial: Name, options: Changes) -> Text {
  database = store.open_to_read(folder)
  layer = database.layer(trial)
  if options.own {
    return tables.list_changes(database.starting_point(trial), database.contents(trial))
  }

  // During a fold the database is read through a trial, whose parent isn't the database's.
  below = if trial == store.base_name { store.base_name } else { database.parent_name(layer) }
  tables.list_changes(database.contents(options.against else below), database.contents(trial))
}

fn list_conflicts(take folder: io.Folder, trial: Name) -> Text {
  database = store.open_to_read(folder)
  below = database.parent_name(database.layer(trial))
  rebasing.list_conflicts(
    database.starting_point(trial),
    database.contents(trial),
    database.contents(below),
  )
}

fn rebase(take folder: io.Folder, trial: Name, preferred: Side?) -> Text {
  store.as_writer(folder, (edit database) => {
    database.rebase(
      trial,
      (was, now, edit under) => rebasing.apply(was, now, edit under, preferred),
    )
    "rebased {trial} on {database.parent_name(database.layer(trial))}\n"
  })
}

fn reset(take folder: io.Folder, trial: Name) -> Text {
  store.as_writer(folder, (edit database) => database.reset(trial))
  "reset {trial}\n"
}

fn show_space(take folder: io.Folder) -> Text {
  database = store.open_to_read(folder)
  var lines: List<List<Text>> = [
    ["layer", "on", "sectors", "preserved", "file bytes"],
    [
      store.base_name,
      "-",
      database.stack.base_sector_count.with_commas(),
      "-",
      database.layer_file_size(stack.base).with_commas(),
    ],
  ]

  for layer in database.stack.trials.keys().sorted() {
    trial = database.stack.trials[layer]
    lines.push([
      trial.name,
      database.parent_name(layer),
      trial.copies.size.with_commas(),
      trial.copies.count((_, own) => own.is_preserved).with_commas(),
      (database.layer_file_size(layer) + database.start_file_size(layer)).with_commas(),
    ])
  }

  var output = unicode.format_table(lines, [:left, :left, :right, :right, :right])
  if database.fold_status() is some(status) { output.add("{status}\n") }
  output
}

fn accept(take folder: io.Folder, trial: Name, options: Accept) -> Text {
  store.as_writer(folder, (edit database) => {
    database.accept(trial, options.overwrite)
    var steps = 0
    while database.stack.fold is not none and steps != options.steps {
      database.fold_step(options.step_size) catch e {
        fail error.other("{e}. {trial} is accepted, so accept it again to go on")
      }

      steps += 1
    }

    if database.fold_status() is some(status) { "{status}\n" } else { "accepted {trial}\n" }
  })
}

fn discard(take folder: io.Folder, trial: Name) -> Text {
  store.as_writer(folder, (edit database) => database.discard(trial))
  "discarded {trial}\n"
}

fn row_count(count: Int) -> Text { count.with_noun("row", "rows") }

pub fn main() -> u8 {
  options = cli.read<Options>("overlay") catch e { return cli.report(e) }
  output = run(options.folder.path(), options.command) catch e {
    return io.report(1, "overlay: {e}")
  }

  io.with_stdout(add => add(output)) catch e {
    return io.report(3, "overlay: output was lost: {e}")
  }

  0
}
