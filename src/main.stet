// import-rehearsal FOLDER [SCRIPT...]
import cli
import io
import system
import ./disk { Checkout }
import ./launch { Launch, Settings, entry_scripts, installed_launches }
import ./outcome { Note, Outcome, Verdict }
import ./project { Project }
import ./rehearsal { rehearse }
import ./report

// Tells which of a Python project's circular imports really fail, without running any of it.
data Options {
  folder: cli.File,         // the project, or one package
  scripts: List<cli.File>,  // the entry scripts to rehearse, if not all that are found
  path: List<cli.File>,     // another of the project's folders that imports are looked for in
  exclude: List<cli.File>,  // a folder whose files get no reports, unless they're named as scripts
  direct: Bool,             // start a script that's in a package by its path, and not by python -m
  order: Bool,              // also print the order in which modules start loading
  commands: Bool,           // rehearse each subcommand apart, and the commands that are installed
}

Options is cli.Cli {
  folder as "FOLDER", scripts as "SCRIPT", path as "--path DIR", exclude as "--exclude DIR"
}

const exit_failed: u8 = 1
const exit_trouble: u8 = 2

fn exit_code(verdict: Verdict) -> u8 {
  claim (result == 0) == (verdict is :ok | :may_break(_))

  match verdict {
    :ok | :may_break(_) => 0
    :fails_at(_) | :raises(_) => exit_failed
    :cannot_read(_, _, _) | :may_raise(_) | :too_deep => exit_trouble
  }
}

// Reports on a script, and then on each of its subcommands. Returns their highest exit code.
fn report_command_lines(project: Project, first: Launch, shows_order: Bool) -> u8 {
  // A subcommand that doesn't pass counts just as the script itself would.
  claim if succeeds and result == 0 {
    every rehearse returned outcome { outcome.verdict is :ok | :may_break(_) }
  }

  var opening = rehearse(project, first), later = ""
  var worst = exit_code(opening.verdict), pending = next_launches(first, opening)
  while pending.pop() is some(launch) {
    var outcome = rehearse(project, launch)
    move_unlisted(edit outcome.notes, edit opening.notes)
    later.add(report.describe(project, launch, outcome, shows_order))
    worst = max(worst, exit_code(outcome.verdict))
    pending.append(next_launches(launch, outcome))
  }

  io.write_stdout(report.describe(project, first, opening, shows_order) + later)
  worst
}

// The one to rehearse first comes last.
fn next_launches(launch: Launch, outcome: Outcome) -> List<Launch> {
  outcome.subcommands.reversed().map(word => launch.followed_by(word))
}

// Subcommands that can't be listed are noted just once, even if only a later command line shows
// that.
fn move_unlisted(edit notes: List<Note>, edit first_notes: List<Note>) {
  for note in replace(edit notes, []) {
    if note.remark is :unlisted_subcommands {
      first_notes.push_unique(note)
    } else {
      notes.push(note)
    }
  }
}

fn run(options: Options) -> u8 {
  // Whatever comes after it, one script that doesn't pass keeps the exit code from being 0.
  claim if succeeds and result == 0 {
    every rehearse returned outcome { outcome.verdict is :ok | :may_break(_) }
  }

  // Nor is it 0 if nothing was rehearsed.
  claim if succeeds and result == 0 { rehearse called }

  // An excluded file is only started if it's named.
  claim before report_command_lines(reported, first, _) {
    if options.scripts.is_empty() { not reported.is_excluded(first.script) }
  }

  named = (options.scripts + options.path).map(file => file.path())
  excluded = options.exclude.map(folder => folder.path())
  var checkout = Checkout.read(options.folder.path(), named, excluded)
  extra_folders = options.path.map(folder => checkout.add_folder(folder.path(), named))
  var scripts = options.scripts.map(script => checkout.add_script(script.path()))

  settings = Settings {
    extra_folders,
    is_direct: options.direct,
    follows_commands: options.commands,
  }

  project = checkout.project
  if options.scripts.is_empty() { scripts = entry_scripts(project, settings) }
  var launches = scripts.map(script => Launch.of(project, script, settings))
  if options.commands and options.scripts.is_empty() {
    launches.append(
      installed_launches(project, checkout.installed(options.folder.path()), settings)
    )
  }

  if launches.is_empty() {
    return io.report(
      exit_trouble,
      "import-rehearsal: found no entry script, so name one after the folder",
    )
  }

  var worst: u8 = 0
  for launch in launches {
    worst = max(worst, report_command_lines(project, launch, options.order))
  }

  worst
}

fn main() -> u8 {
  options = cli.read<Options>("import-rehearsal") catch e { return cli.report(e) }
  run(options) catch e {
    message = match e {
      io.Error(error) => "{error}"
      disk.OutsideProject(outside) => "{outside.path} isn't in the project"
    }

    io.report(exit_trouble, "import-rehearsal: {system.unquoted_line(message)}")
  }
}
