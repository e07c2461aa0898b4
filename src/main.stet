// calflow carries edits from base engine tables into their variants. README.md has the details.
import cli
import io
import system
import ./pass
import ./review { Item }
import ./store { Store }

// Carries edits from base engine tables into their variants.
type Command =
  | sync(folder: cli.File)  // bring the variants up to date, and exit

Command is cli.Cli

const exit_failed: u8 = 1
const exit_held: u8 = 3

fn run(command: Command) -> u8 {
  match command {
    :sync(folder) => {
      opened = io.Folder.open_to_edit(folder.path())
      summarize(pass.run(Store.open(opened)))
    }
  }
}

fn summarize(items: [Item]) -> u8 {
  Console.print(review.summary(items))
  if items.any(item => item.finding is :held(_)) { exit_held } else { 0 }
}

fn main() -> u8 {
  command = cli.read<Command>("calflow") catch e { return cli.report(e) }
  run(command) catch e {
    io.report(exit_failed, "calflow: {system.unquoted_line("{e}")}")
  }
}
