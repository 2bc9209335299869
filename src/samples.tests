// Helpers for tests that rehearse a small project.
import ./launch { Launch, Settings }
import ./outcome { Finding, Frame, Outcome, Verdict }
import ./project { Project }
import ./rehearsal { rehearse }

// Returns each file's path and contents. In `files`, a line such as "## a.py" begins each file.
pub fn split_files(files: Str) -> List<(Text, Text)> {
  var all = List<(Text, Text)>()
  for file in files.split_text("## ") {
    (path, contents) = file.cut('\n')
    if not path.is_empty() { all.push((path, contents else "")) }
  }

  all
}

pub fn project_of(files: Str, excluded_folders: [Text] = []) -> Project {
  var project = Project.new(excluded_folders)
  for (path, contents) in split_files(files) { project.add_source(path, contents) }
  project
}

pub fn outcome_of(files: Str, script: Str = "main.py") -> Outcome {
  project = project_of(files)
  rehearse(project, Launch.of(project, script))
}

// The verdict in one line, such as "cycle: ImportError a.X at main.py:1 a.py:1 b.py:1".
pub fn verdict_of(files: Str, script: Str = "main.py") -> Text {
  in_one_line(outcome_of(files, script).verdict)
}

fn in_one_line(verdict: Verdict) -> Text {
  match verdict {
    :ok => "ok"
    :may_break(risk) => "may: {summary(risk.finding)}"
    :fails_at(finding) =>
      "{if finding.problem.is_cycle() { "cycle" } else { "fails" }}: {summary(finding)}"
    :raises(stack) => "raises at {places(stack)}"
    :may_raise(stack) => "may raise at {places(stack)}"
    :cannot_read(stack, file, _) => "cannot read {file} at {places(stack)}"
    :too_deep => "too deep"
  }
}

// The verdict for a cycle in which b runs this code, from line 2, while a has EARLY but not LATE.
pub fn in_cycle(code: Str) -> Text {
  verdict_of(
    "## main.py\nimport a\n## a.py\nEARLY = 1\nimport b\nLATE = 1\n## b.py\nimport a\n{code}"
  )
}

// What `in_cycle` gives if a.LATE is needed, with these lines of b on the stack.
pub fn broken_at(lines: [Int]) -> Text {
  "cycle: AttributeError a.LATE at main.py:1 a.py:2 " + lines.map(line => "b.py:{line}").join(" ")
}

// The same, if it only may be needed.
pub fn at_risk(lines: [Int]) -> Text { broken_at(lines).replace("cycle:", "may:") }

// The kind of verdict for each of a script's command lines, as in "ok, db: ok, db up: cycle". In
// it, `import jobs` breaks a cycle, unless `import alerts` has come first. Other files may follow
// it.
pub fn commands_of(script: Str) -> Text {
  cycle = "## jobs.py\nimport alerts\nJob = 1\n## alerts.py\nimport jobs\njobs.Job\n"
  project = project_of("{cycle}## main.py\n{script}")
  command_lines(project, Launch.of(project, "main.py", Settings { follows_commands: true }))
}

fn command_lines(project: Project, launch: Launch) -> Text {
  outcome = rehearse(project, launch)
  words = (launch.words else []).join(" ")
  var text = if words.is_empty() { "" } else { ", {words}: " }
  text.add(in_one_line(outcome.verdict).cut(':').0)
  for note in outcome.notes {
    if note.remark is :unlisted_subcommands and words.is_empty() {
      text.add(" (unlisted at {note.place.line})")
    }
  }

  for word in outcome.subcommands { text.add(command_lines(project, launch.followed_by(word))) }
  text
}

fn summary(finding: Finding) -> Text {
  name = match finding.problem {
    :too_early(absent, half_loaded) => "{half_loaded.module}.{absent.name}"
    :unfinished_submodule(absent, module) | :undefined(absent, module) => "{module}.{absent.name}"
    :no_module(module) => module
    :no_parent_package => "no parent"
  }

  "{finding.error.python_name} {name} at {places(finding.stack)}"
}

fn places(stack: [Frame]) -> Text {
  stack.map(frame => "{frame.place.file}:{frame.place.line}").join(" ")
}
