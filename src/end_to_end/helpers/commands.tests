// Runs commands on the database in the folder "db".
import server/scenarios { run_command, write_file }
import ./disk { bytes_of }

// Runs a command that has to succeed, and returns what it printed.
pub fn overlay(arguments: Str) -> Text {
  result = run_command("db {arguments}")
  expect (result.exit_code, result.stderr) == (0, "")
  result.stdout
}

pub fn run_all(commands: [Str]) {
  for command in commands { _ = overlay(command) }
}

// Runs a command that has to fail, and returns its message.
pub fn refusal(arguments: Str) -> Text {
  result = run_command("db {arguments}")
  expect (result.exit_code, result.stdout) == (1, "")
  result.stderr.trim_prefix("overlay: ").trim_end()
}

pub fn load_rows(trial: Str, table_name: Str, lines: [Str]) {
  expect run_command("db load {trial} {table_name} -", input: lines.join("\n")).exit_code == 0
}

// What `space` says of the trial, after its name.
pub fn space_of(trial: Str) -> Text {
  line = overlay("space")
      .lines()
      .map(line => copy line)
      .first_where(line => line.starts_with("{trial} "))
    else panic("the trial is listed")
  line.words().list()[1..].join(" ")
}

// While the file holds `wrong`, each command has to say that it's damaged. Then it's put back.
pub fn check_wrong_file(path: Str, wrong: [u8], commands: [Str]) {
  right = bytes_of(path)
  write_file(path, wrong)
  for command in commands { expect refusal(command).starts_with("\"{path}\" is damaged") }
  write_file(path, right)
}
