// Steps through the loading of one entry script, without running anything.
part rehearsal/imports, rehearsal/scopes, rehearsal/statements, rehearsal/expressions
part rehearsal/calls, rehearsal/classes, rehearsal/doubt, rehearsal/errors, rehearsal/library
part rehearsal/stars, rehearsal/dynamic, rehearsal/orders, rehearsal/suppression, rehearsal/caches
part rehearsal/kept, rehearsal/survey, rehearsal/equality
part rehearsal/tool, rehearsal/commands, rehearsal/argparse, rehearsal/click, rehearsal/choices
part rehearsal/patterns

import unicode
import ./launch { Launch }
import ./menus { Entry, MenuId, Menus }
import ./modules { Modules, Ticket }
import ./names {
  Absent, ClassId, ClosureId, CollectionId, CommandId, Decorator, Descriptor, InstanceId, Names,
  NamespaceId, ParserId, Receiver, ScopeId, Value,
}
import ./outcome {
  ErrorKind, Finding, Frame, HalfLoaded, Note, Outcome, Place, Remark, Risk, Verdict,
}
import ./parsers { Namespace, Parser, Subparsers, dest_of }
import ./project { Location, Project, split_module }
import ./stretches { Assignment, Stretch }
import ./syntax {
  Argument, BlockId, Call, Case, Choice, Class, EntryTarget, ExpressionId, Function, Handler,
  ImportedName, Loop, Origin, Parameter, Passing, PatternId, Source, Statement, Target, Try, With,
}

// Python's own default recursion limit.
const max_frames = 1000

type Rehearsal {
  // What's being rehearsed.
  project: read Project,
  script: Text,
  search_path: List<Text>,

  // Where it has got to.
  modules: Modules = Modules.new(),
  stack: List<Activation> = [],
  held: Value = :unknown,  // What the last `hold` action has evaluated.
  times_followed: Map<Followed, Int> = Map(),

  // What the code has made, which values refer to by number.
  scopes: List<Scope> = [],
  closures: List<Closure> = [],
  classes: List<DefinedClass> = [],
  instance_count: Int = 0,

  // Each of these is declared in the part that's about it.
  certainty: Certainty = Certainty {},
  imports: Imports = Imports {},
  kept: Kept = Kept {},
  orders: Orders,
  suppressors: Suppressors = Suppressors {},
  tool: Tool,
  unfollowed: Unfollowed = Unfollowed {},

  // What it has found.
  obstacle: Obstacle? = none,  // Why it has given up.
  risks: List<Risk> = [],
  notes: List<Note> = [],
}
  // However a step ends, it leaves no frame behind, and moves only the line of the one on top.
  claim every method { keeps_frames(old @stack, @stack) }

  // A module that has been started is never forgotten, so it can't be started afresh.
  claim every method {
    every name in old @modules.order { @modules.order.has(name) }
  }

  // Nothing that catches an error gets past a file that can't be read. Starting one always leaves
  // an obstacle, which no step removes.
  claim every method {
    if old @obstacle is not none { @obstacle is not none }
  }
  claim every method {
    if are_readable(old @project, old @modules) {
      @obstacle is not none or are_readable(@project, @modules)
    }
  }

spec fn keeps_frames(before: [Activation], after: [Activation]) -> Bool {
  after.size == before.size and every at in 0..before.size {
    after[at].scope == before[at].scope
      and (after[at].line == before[at].line or at == before.size - 1)
  }
}

spec fn is_readable(project: Project, file: Str) -> Bool {
  project.files.get(file) is not some(:unreadable(_))
}

spec fn is_refused(project: Project, launch: Launch) -> Bool {
  launch.refusal is not none
    or (launch.module is none
      and project.files.get(launch.script) is some(:parsed(source))
      and source.script_refusal is not none)
}

spec fn are_readable(project: Project, modules: Modules) -> Bool {
  every _, module in modules.by_name {
    if module.location.file is some(file) { is_readable(project, file) }
  }
}

// A body that's being run, and the line that it has reached.
type Activation { scope: ScopeId, line: Int = 1 }

// Why the rehearsal left a body early. Only `give_up` makes the last of these.
type Stop = raised(Exception) | dead_end(DeadEnd) | gave_up
type Obstacle = Verdict where it is :cannot_read(_, _, _) | :too_deep

fn Rehearsal.new(project: Project, launch: Launch, take omitted: List<Int> = []) -> Rehearsal {
  from project

  Rehearsal {
    project,
    script: launch.script,
    search_path: launch.search_path,
    orders: Orders { omitted },
    tool: Tool.new(launch),
  }
}

pub fn rehearse(project: Project, launch: Launch) -> Outcome {
  // A script doesn't pass if it, or any module that has started loading, can't be read or parsed.
  claim if result.verdict is :ok | :may_break(_) {
    is_readable(project, launch.script)
      and not is_refused(project, launch)
      and are_readable(project, result.modules)
  }

  // Nor does it pass without being started, unless one of its own packages exits first.
  claim if result.verdict is :ok | :may_break(_) and launch.module is none {
    result.modules.order.has("__main__")
  }

  var rehearsal = Rehearsal.new(project, launch)
  var verdict = Verdict.ok
  rehearsal.start_script(launch) catch stop {
    if stop is :raised(exception) | :dead_end(:raises(exception)) {
      verdict = rehearsal.verdict_for(exception)
    }
  }

  if rehearsal.obstacle is some(obstacle) { verdict = obstacle }
  if verdict is :ok and rehearsal.risks.first() is some(risk) { verdict = :may_break(risk) }
  if verdict is :ok {
    match try_other_orders(project, launch, rehearsal) {
      :all_work => {}
      :risky(risk) => verdict = :may_break(risk)
      :too_many => rehearsal.note(:too_many_orders)
    }
  }

  // Subcommands only matter if their parser or group has read the command line.
  notes = rehearsal.notes.filter(
    note => note.remark is not :unlisted_subcommands
      or rehearsal.tool.menus.hides_subcommands(note.place)
  )
  Outcome {
    verdict,
    notes,
    modules: rehearsal.modules,
    subcommands: rehearsal.tool.menus.offered.keys().sorted(),
  }
}

// The script runs as __main__, so importing it by its own name loads it as another module.
fn Rehearsal.start_script(edit self, launch: Launch) fails Stop {
  claim if not is_readable(old @project, launch.script) { fails :gave_up and @obstacle is not none }
  claim if is_refused(old @project, launch) { fails :gave_up and @obstacle is not none }
  claim if (succeeds and launch.entry_point is none) or launch.module is none {
    @obstacle is not none or @modules.order.has("__main__")
  }

  if launch.refusal is some(reason) { fail @give_up(:cannot_read([], launch.script, reason)) }
  if @project.files.get(launch.script) is some(:unreadable(reason)) {
    fail @give_up(:cannot_read([], launch.script, reason))
  }

  if launch.module is none and @project.source(launch.script)?.script_refusal is some(reason) {
    fail @give_up(:cannot_read([], launch.script, reason))
  }

  if launch.module is not none and launch.entry_point?.target is some(target) {
    return @run_launcher(target)
  }

  package = split_module(launch.module else "").0
  if not package.is_empty() { _ = @import_module(package) }

  @load("__main__", Location { file: launch.script, folders: [] }, package)
}

// An installed command's launcher imports the function and calls it, with nothing on the stack.
fn Rehearsal.run_launcher(edit self, target: EntryTarget) fails Stop {
  module = @import_module(target.module)
  if module is :module(package) { @import_if_submodule(package, target.function) }

  var function = @imported_value(module, target.function)
  for name in target.attributes { function = @attribute(function, name) }
  _ = @call(function, [])
}

// Returns the Stop to fail with.
fn Rehearsal.give_up(edit self, take obstacle: Obstacle) -> Stop {
  @obstacle = obstacle
  :gave_up
}

// Runs `body` with a new frame on the stack.
fn Rehearsal.in_frame(edit self, scope: ScopeId, body: fn(edit Rehearsal) fails Stop) fails Stop {
  if @stack.size >= max_frames { fail @give_up(:too_deep) }

  @stack.push(Activation { scope })
  body(edit self) catch stop {
    _ = @stack.pop()
    fail stop
  }

  _ = @stack.pop()
}

fn Rehearsal.code_of(self, scope: ScopeId) -> read Source {
  @project.source(@scopes[scope].file) else panic("its code has been run")
}

fn Rehearsal.current_scope(self) -> ScopeId { @stack[@stack.size - 1].scope }

fn Rehearsal.move_to(edit self, line: Int) { @stack[@stack.size - 1].line = line }

fn Rehearsal.place_of(self, activation: Activation) -> Place {
  Place { file: @scopes[activation.scope].file, line: activation.line }
}

// Nothing is on the stack while `python -m` goes from one of the script's packages to the next,
// or in an installed command's launcher.
fn Rehearsal.here(self) -> Place {
  if @stack.last() is some(top) { @place_of(top) } else { Place { file: @script, line: 1 } }
}

fn Rehearsal.frames(self) -> List<Frame> {
  @stack.map(activation => Frame {
    place: @place_of(activation),
    title: @scopes[activation.scope].title,
  })
}

fn Rehearsal.note(edit self, take remark: Remark) {
  @notes.push_unique(Note { place: @here(), remark })
}
