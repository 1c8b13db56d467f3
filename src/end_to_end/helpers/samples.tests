// Lists of commands, for the tests of rules that hold whichever one is run.
import ./commands { overlay }

// A command to try in `with_trials`, and any that have to run before it.
pub data Sample { arguments: Text, setup: List<Text> }

pub fn Sample.new(arguments: Str) -> Sample { Sample { arguments, setup: [] } }

pub fn Sample.set_up(self) {
  for command in @setup { _ = overlay(command) }
}

// The layer under "sale" moves on first, so that the reset has sectors of each kind to keep.
pub const reset_sale = Sample {
  arguments: "reset sale",
  setup: ["update lower items --scale price=2"],
}

pub const any_format_commands: List<Sample> = [
  Sample("tables base"),
  Sample("rows sale items --where sku=020"),
  Sample("changes sale"),
  Sample("changes busy --against above"),
  Sample("space"),
  Sample("start later --on sale"),
  Sample("load busy items more.csv"),
  Sample("put above items 013 --set price=3"),
  Sample("update lower items --scale price=2"),
  Sample("delete idle items --where price=1"),
  Sample("discard lower"),
  Sample("discard busy"),
  Sample("accept sale --step-size 10"),
]

// A trial from the first two formats refuses these.
const starting_point_commands: List<Sample> = [
  Sample("changes sale --own"),
  Sample("conflicts sale"),
  Sample("rebase lower"),
  Sample("rebase sale"),
  reset_sale,
]

// `init` is left out, since the database is already there.
pub const every_command = any_format_commands + starting_point_commands

pub const writing_commands: List<Sample> = [
  Sample("start later --on sale"),
  Sample("load lower items more.csv"),
  Sample("put lower items z"),
  Sample("update lower items --scale price=2"),
  Sample("delete idle items --where price=1"),
  Sample("discard lower"),
  Sample("accept sale"),
  Sample("rebase lower"),
  reset_sale,
]
