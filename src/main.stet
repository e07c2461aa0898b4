// calflow carries edits from base engine tables into their variants. README.md has the details.
import cli
import io
import sockets
import system
import ./blocks { Block, Span }
import ./decisions
import ./pass
import ./review { Item }
import ./store { Store }
import ./watcher

// Carries edits from base engine tables into their variants.
type Command =
  | watch(folder: cli.File)  // keep the variants up to date as tables are saved
  | sync(folder: cli.File)   // bring the variants up to date, and exit
  // mark the overrides in a block as reviewed
  | keep(folder: cli.File, variant: Text, speed: Span, load: Span)
  // give up the overrides in a block
  | inherit(folder: cli.File, variant: Text, speed: Span, load: Span)
  // take the abrupt steps that touch a block off the review list
  | accept(folder: cli.File, table: Text, speed: Span, load: Span)
  // end a table's own acceptances that touch a block
  | reopen(folder: cli.File, table: Text, speed: Span, load: Span)
  | accepted(folder: cli.File)  // sync, and print the steps that are left off the review list

Command is cli.Cli

// The only way to replace a table is through `Visit.follow`, whose claims say what it may write.
claim never uses Store.update except [pass.Visit.follow]

// Each of these claims what it saves, and only `accept` adds anything.
claim never uses Store.save_acceptances except [
  decisions.accept,
  decisions.reopen,
  pass.Visit.check_acceptances,
  Store.end_acceptances,
]

claim never uses files except [
  files.read,
  io.Folder.open_to_edit,
  Store.open,
  Store.settle,
  Store.update,
  Store.save_record,
  Store.save_acceptances,
  Store.save_review,
]

const exit_failed: u8 = 1
const exit_held: u8 = 3

// How long a pass may go on after a signal. The next run finishes one that takes longer.
const grace = 10s

fn run(command: Command) -> u8 {
  match command {
    :watch(folder) => watch(folder.path())
    :sync(folder) => summarize(sync_once(folder.path()).items)
    :keep(folder, variant, speeds, loads) => decide(folder.path(), (files, _) => {
      decisions.keep_or_inherit(files, variant, Block { speeds, loads }, :keep)
    })
    :inherit(folder, variant, speeds, loads) => decide(folder.path(), (files, _) => {
      decisions.keep_or_inherit(files, variant, Block { speeds, loads }, :inherit)
    })
    :accept(folder, name, speeds, loads) => decide(folder.path(), (files, items) => {
      decisions.accept(files, name, Block { speeds, loads }, items)
    })
    :reopen(folder, name, speeds, loads) => decide(folder.path(), (files, _) => {
      decisions.reopen(files, name, Block { speeds, loads })
    })
    :accepted(folder) => print_accepted(sync_once(folder.path()))
  }
}

fn watch(path: Path) -> u8 {
  (_, received) = sockets.until_signal([:int, :term, :hup], grace, () => watcher.run(path))
  if received is some(signal) { Signals.exit_with_signal(signal) }
  0
}

fn sync_once(path: Path) -> pass.Report {
  folder = io.Folder.open_to_edit(path)
  pass.run(Store.open(folder))
}

// `record` is given the review list, and returns lines that say what it decided. They're printed
// once the work is done and the lock is free, since a reader such as `head` or `less` may not take
// them all.
fn decide<E>(path: Path, record: fn(Store, [Item]) -> List<Text> fails E) -> u8 {
  folder = io.Folder.open_to_edit(path)
  var lines = List<Text>()
  report = {
    files = Store.open(folder)
    lines = record(files, pass.run(files).items)
    pass.run(files)
  } catch e {
    print_lines(lines)  // A decision stands, even if the pass after it fails.
    fail e
  }

  print_lines(lines)
  summarize(report.items)
}

fn print_lines(lines: [Text]) {
  for line in lines { Console.print(line) }
}

fn summarize(items: [Item]) -> u8 {
  Console.print(review.summary(items))
  exit_code(items)
}

fn print_accepted(report: pass.Report) -> u8 {
  Console.print(review.to_csv(report.accepted()).trim_suffix("\n"))
  exit_code(report.items)
}

fn exit_code(items: [Item]) -> u8 {
  if items.any(item => item.finding is :held(_)) { exit_held } else { 0 }
}

fn main() -> u8 {
  command = cli.read<Command>("calflow") catch e { return cli.report(e) }
  run(command) catch e {
    io.report(exit_failed, "calflow: {system.unquoted_line("{e}")}")
  }
}
