// Puts an outcome into words.
import ./launch { Launch }
import ./outcome { Finding, Frame, HalfLoaded, Outcome, Place, Problem, Remark, Verdict }
import ./project { Project }

const lost_track = "What follows isn't certain."

pub fn describe(project: Project, launch: Launch, outcome: Outcome, shows_order: Bool) -> Text {
  var lines: List<Text> = ["{command_line(launch)}: {headline(outcome.verdict)}"]
  for line in details(project, outcome.verdict) { lines.push("  {line}") }
  for note in outcome.notes {
    lines.push("  Note: {location(note.place)}: {remark(note.remark)}")
  }

  if shows_order {
    lines.push("  Load order: {outcome.modules.order.join(", ")}")
  }

  lines.map(line => printable(line) + "\n").join("")
}

fn command_line(launch: Launch) -> Text {
  words = (launch.words else []).map(word => " {word}").join("")
  if launch.entry_point is some(entry) { return "{entry.name}{words} ({entry.reference})" }

  command = if launch.module is some(module) { " (python -m {module})" } else { "" }
  "{launch.script}{words}{command}"
}

fn headline(verdict: Verdict) -> Str {
  claim (result == "broken cycle") == (verdict is :fails_at(finding) and finding.problem.is_cycle())
  claim (result == "ok") == (verdict is :ok)

  match verdict {
    :ok => "ok"
    :may_break(_) => "may break"
    :fails_at(finding) if finding.problem.is_cycle() => "broken cycle"
    :fails_at(_) | :raises(_) => "fails, but not because of a cycle"
    :cannot_read(_, _, _) | :may_raise(_) | :too_deep => "can't be rehearsed"
  }
}

fn details(project: Project, verdict: Verdict) -> List<Text> {
  match verdict {
    :ok => []
    :may_break(risk) => finding_lines(project, risk.finding) + [
      "Whether it happens depends on {location(risk.depends_on)}: {code_at(project, risk.depends_on)}",
    ]
    :fails_at(finding) => finding_lines(project, finding)
    :raises(stack) => stack_lines(project, stack) + ["Nothing catches this exception."]
    :may_raise(stack) =>
      stack_lines(project, stack) + ["It may stop at this exception, so the rest wasn't rehearsed."]
    :cannot_read(stack, file, reason) =>
      stack_lines(project, stack) + ["Can't read {file}: {reason}"]
    :too_deep => ["Its imports and calls are nested more deeply than Python allows."]
  }
}

fn finding_lines(project: Project, finding: Finding) -> List<Text> {
  var lines = stack_lines(project, finding.stack)
  lines.push("{finding.error.python_name}: {explanation(finding.problem)}")
  if finding.problem is :too_early(absent, half_loaded) {
    lines.append(half_loaded_lines(absent.name, half_loaded))
  }

  lines
}

fn explanation(problem: Problem) -> Text {
  match problem {
    :too_early(absent, HalfLoaded { module, star: some(star), .. }) => "{module} was half-loaded at the import * in {location(star)}, and hadn't defined {absent.name} yet."
    :too_early(absent, half_loaded) =>
      "{half_loaded.module} is half-loaded, and hasn't defined {absent.name} yet."
    :unfinished_submodule(absent, package) =>
      "{package}.{absent.name} is half-loaded, so {package} has no attribute {absent.name} yet."
    :undefined(absent, module) => "{module} has no name {absent.name} at this point."
    :no_module(module) => "there's no module {module}."
    :no_parent_package => "this relative import has no package to start from."
  }
}

fn remark(about: Remark) -> Text {
  match about {
    :caught(module, name) => "this catches the error from using {module}.{name} too early."
    :loaded_again(module) => "Python would load {module} a second time. {lost_track}"
    :off_the_path(module, folder) =>
      "{module} was taken for a library. If it's the one in {folder}, name that folder with --path."
    :unread_neighbors(module, script) => "{module} was taken for a library. Files beside {script} weren't read, so name their folder with --path."
    :computed_import => "only a real run can tell what this imports. {lost_track}"
    :too_many_orders => "its conditional imports allow more orders of loading than were rehearsed."
    :unlisted_subcommands =>
      "only a real run can tell which subcommands this adds, so they weren't rehearsed."
    :too_many_calls => "this function is called too often to follow. {lost_track}"
  }
}

fn half_loaded_lines(name: Str, half_loaded: HalfLoaded) -> List<Text> {
  names = half_loaded.defined_so_far
  var lines: List<Text> = [
    "Defined so far: {if names.is_empty() { "nothing" } else { names.join(", ") }}",
  ]
  if half_loaded.definition is some(place) { lines.push("{name} is defined at {location(place)}.") }
  lines
}

// The outermost frame comes first, as in a traceback.
fn stack_lines(project: Project, stack: [Frame]) -> List<Text> {
  place_width = stack.map(frame => location(frame.place).char_count()).max() else return []
  title_width = stack.map(frame => frame.title.char_count()).max() else return []
  stack.map(frame => {
    place = location(frame.place).pad_end(place_width)
    "{place}  {frame.title.pad_end(title_width)}  {code_at(project, frame.place)}"
  })
}

fn location(place: Place) -> Text { "{place.file}:{place.line}" }

fn code_at(project: Project, place: Place) -> Str {
  from project

  // What a launcher does is put down to its module, which may have no source.
  if project.files.get(place.file) is some(:compiled) { return "(an extension module)" }

  code = project.source(place.file) else panic("only parsed files are run")
  code.lines[place.line - 1].trim()
}

// Source lines and file names could otherwise send commands to the terminal.
pub fn printable(line: Str) -> Text {
  var text = ""
  for char in line.chars {
    text.push_char(if char.is_unsafe_to_print() { ' ' } else { char })
  }

  text
}
