// Where names are defined and looked up, and who's to blame when one is absent.
part of rehearsal

// Every module has these before its first line runs.
const module_attributes: List<Text> = [
  "__annotations__", "__builtins__", "__cached__", "__class__", "__dict__", "__doc__", "__file__",
  "__loader__", "__name__", "__package__", "__path__", "__spec__",
]

type Scope {
  module: Text,
  title: Text,
  file: Text,  // It's empty for a namespace package, which has no code.
  kind: ScopeKind,
  made_in: Stretch,
  names: Names = Names.new(),
  result: Value? = none,  // What a call has returned.
  opened_at: Place? = none,  // Since then, it may have names that the rehearsal didn't see.
  is_exposed: Bool = false,  // Code may have kept a way to change its names at any time.
  maybe_set: Map<Text, Place> = Map(),  // Globals that it may have, by the code at this place.
  early_stars: List<EarlyStar> = [],
  latest_in_doubt: Map<Text, Assignment> = Map(),  // The rest of that stretch can rely on it.
  managers: List<Manager> = [],  // Those of the with statements that its code is inside.
  suppressed_at_yield: List<Value>? = none,
}
  claim if @kind is :module(_) { @title == @module }

// The value that it was given last, even if that was in doubt.
fn Scope.latest_value(self, name: Str) -> Value? {
  value = try @names.values.get(name)
  if value.is_unknown() and @latest_in_doubt.get(name) is some(latest) {
    latest.value
  } else {
    value
  }
}

// Leaves less known of a variable that may have been given another value.
fn Scope.weaken(edit self, name: Str, weaker: fn(Value) -> Value) {
  if name == "TYPE_CHECKING" { return }
  if edit @latest_in_doubt.get(name) is some(latest) { latest.value = weaker(latest.value) }
  if @names.values.get(name) is some(value) { @names.define(name, weaker(value)) }
}

fn Scope.forget_literal(edit self, name: Str) { @weaken(name, value => value.unless_literal()) }

// This also keeps a function or a module from deciding a condition.
fn Scope.unsettle(edit self, name: Str) { @weaken(name, value => value.unsettled()) }

type ScopeKind =
  | module(package: Text)  // The package is where its relative imports start.
  | class(parent: ScopeId, globals: Set<Text>)
  | call(ClosureId)

// What code that isn't followed could do to the names in a scope.
type Unfollowed {
  // The functions with `global` that it hasn't yet had a chance to call.
  global_setters: List<ClosureId> = [],
  late_attributes: Set<Text> = Set(),  // Those of each file that has been started.
  // The variables that were given a literal since any such code could change them.
  fresh_literals: Map<Text, ScopeId> = Map(),
  may_have_more_builtins: Bool = false,
}

fn Rehearsal.add_scope(edit self, parent: ScopeId, name: Str, take kind: ScopeKind) -> ScopeId {
  proved require kind is not :module(_)

  module = @scopes[parent].module
  file = @scopes[parent].file
  owner = if @scopes[parent].kind is :class(_, _) { @scopes[parent].title } else { module }
  @scopes.push(Scope { module, title: "{owner}.{name}", file, kind, made_in: @stretch() })

  @scopes.size - 1
}

fn Rehearsal.module_scope(self) -> ScopeId {
  @modules.started(@scopes[@current_scope()].module).scope
}

fn Rehearsal.names_of(self, module: Str) -> read Names {
  from self

  @scopes[@modules.started(module).scope].names
}

// The scope that the running code's assignments to this name go to.
fn Rehearsal.owner_of(self, name: Str) -> ScopeId {
  scope = @current_scope()
  match @scopes[scope].kind {
    :class(_, globals) => if globals.has(name) { @module_scope() } else { scope }
    :module(_) | :call(_) => @enclosing_owner(scope, name)
  }
}

// The nearest call that has a local with this name, or else the module. Classes are passed over.
fn Rehearsal.enclosing_owner(self, scope: ScopeId, name: Str) -> ScopeId {
  match @scopes[scope].kind {
    :module(_) => scope
    :class(parent, _) => @enclosing_owner(parent, name)
    :call(closure) => {
      function = @function_of(closure)
      if function.locals.has(name) { return scope }
      if function.globals.has(name) { return @modules.started(@scopes[scope].module).scope }
      @enclosing_owner(@closures[closure].scope, name)
    }
  }
}

fn Rehearsal.define(edit self, name: Str, value: Value) { @define_in(@owner_of(name), name, value) }

fn Rehearsal.define_in(edit self, scope: ScopeId, name: Str, value: Value) {
  is_global = @scopes[scope].kind is :module(_)
  @kept.survey.note_definition(
    if is_global { :global(@scopes[scope].module, name) } else { :local(scope, name) }
  )

  if @is_certain_for(scope) {
    @scopes[scope].names.define(name, value)
  } else if @fallback(scope, name, value) is some(library) {
    @scopes[scope].names.define(name, library)
    @scopes[scope].latest_in_doubt[name] = @assignment_of(value)
  } else {
    // If this doesn't run, the name keeps what it had, which may not have been seen.
    may_be_unseen = name != "TYPE_CHECKING"
      and (@scopes[scope].opened_at is not none or @may_have_changed(scope, name))
    if @scopes[scope].names.values.get(name) is some(earlier)
        and @overlap(earlier, value) is :lost {
      @keep_all([copy earlier, value])
    }

    known = if may_be_unseen { value.unless_literal() } else { value }
    @scopes[scope].names.maybe_define(
      name,
      if @may_hide(scope, name) { :perhaps(value) } else { known },
    )
    @scopes[scope].latest_in_doubt[name] = @assignment_of(value)
  }

  if value.is_literal() and @scopes[scope].kind is :module(_) {
    @unfollowed.fresh_literals[name] = scope
  }
}

// Whether the name may mean something else if this scope lacks it.
fn Rehearsal.may_hide(self, scope: ScopeId, name: Str) -> Bool {
  match @scopes[scope].kind {
    :module(_) => @project.interpreter.builtins.has(name)
    :class(_, _) => true
    :call(_) => false
  }
}

fn Rehearsal.delete_in(edit self, scope: ScopeId, name: Str) {
  if not @is_certain_for(scope) {
    // A name that may be left counts as defined, unless a cycle could be blamed for its absence.
    if @scopes[scope].kind is not :module(_) or not @scopes[scope].names.values.has(name) { return }
    running = @stack.first_where(activation => activation.scope == scope) else return
    if @definition(scope, name, running.line) is none { return }
    @scopes[scope].maybe_set[name] = @certainty.doubt?.place else @here()
  }

  @scopes[scope].names.delete(name)
  _ = @scopes[scope].latest_in_doubt.swap_remove(name)
}

// Drops what's known of a variable's value, if it's defined.
fn Rehearsal.forget(edit self, name: Str) {
  edit scope = @scopes[@owner_of(name)]
  _ = scope.latest_in_doubt.swap_remove(name)
  if scope.names.values.has(name) { scope.names.define(name, :unknown) }
}

fn Rehearsal.variable(edit self, name: Str) -> Value fails Stop {
  var owner = @owner_of(name)
  if @scopes[owner].kind is :class(parent, _) and not @scopes[owner].names.values.has(name) {
    if name is "__module__" | "__qualname__" { return :unknown }
    owner = @enclosing_owner(parent, name)
  }

  if @scopes[owner].latest_in_doubt.get(name) is some(latest)
      and @stretch().is_certain_given(latest.made_in) {
    return @as_known(owner, name, latest.value)
  }

  if @scopes[owner].names.values.get(name) is some(value) { return @as_known(owner, name, value) }
  if @scopes[owner].kind is :call(_) { return :unknown }
  if @project.interpreter.builtins.has(name) and not module_attributes.has(name) {
    return :outside("builtins.{name}")
  }

  @global(owner, name, :name_error)
}

fn Rehearsal.as_known(self, scope: ScopeId, name: Str, value: Value) -> Value {
  if @may_have_changed(scope, name) { value.unless_literal() } else { value }
}

// Whether code that the rehearsal didn't follow may have given a variable another value.
fn Rehearsal.may_have_changed(self, scope: ScopeId, name: Str) -> Bool {
  if name == "TYPE_CHECKING" { return false }
  is_reachable = @scopes[scope].is_exposed
    or (@scopes[scope].kind is :module(_) and @unfollowed.late_attributes.has(name))
  if is_reachable and @unfollowed.fresh_literals.get(name) != scope { return true }
  @project.source(@scopes[scope].file) is some(code) and code.shared_names.has(name)
}

// Called for code that isn't followed, and that may assign to a name of any module that it can
// reach.
fn Rehearsal.expire_literals(edit self, name: Value = :unknown) {
  if name is :text(known) {
    _ = @unfollowed.fresh_literals.swap_remove(known)
  } else {
    @unfollowed.fresh_literals = Map()
  }
}

fn Rehearsal.module_attribute(edit self, module: Str, name: Str, error: ErrorKind) -> Value
    fails Stop {
  scope = @modules.started(module).scope
  is_present = @scopes[scope].names.values.has(name) or module_attributes.has(name)
  if not is_present and @project.interpreter.module_methods.has(name) { return @unknown_step() }

  steps = @certainty.unknown_steps
  if not is_present and @ask_getattr(scope, name) is some(value) {
    // A __getattr__ that may refuse a name is unlikely to know one that its module goes on to
    // define.
    if @certainty.unknown_steps != steps { @risk_if_to_come(scope, name, error) }
    return value
  }

  @global(scope, name, error)
}

// For a name that only may be needed, and so only matters if a half-loaded module will define it.
fn Rehearsal.risk_if_to_come(edit self, scope: ScopeId, name: Str, error: ErrorKind) {
  :absent(absent) = @scopes[scope].names.look_up(name) else return
  finding = @diagnose(scope, absent, error)
  if finding.problem is :too_early(_, HalfLoaded { definition: some(_), .. }) {
    @add_risk(finding, @here())
  }
}

// Gets a name from a module's scope, or reports that it's absent.
fn Rehearsal.global(edit self, scope: ScopeId, name: Str, error: ErrorKind) -> Value fails Stop {
  // A name that's defined is never blamed, not even as a risk.
  claim if (old @scopes)[scope].names.values.has(name) { succeeds and identical(self, old self) }

  absent = match take @scopes[scope].names.look_up(name) {
    :found(value) => return @as_known(scope, name, value)
    :absent(absent) => absent
  }

  if module_attributes.has(name) { return @standard_attribute(scope, name) }
  if @is_compiled(scope) { return @foreign_step(name) }

  finding = @diagnose(scope, absent, error)
  if not finding.problem.is_cycle() and @may_have_unseen(scope, name, error) {
    return @unknown_member(name)
  }

  if (@first_kept_call(scope, finding) else @unseen_definition(scope, name)) is some(place) {
    @add_risk(finding, @certainty.doubt?.place else place)
  } else {
    @report(finding)
  }

  :member(name)
}

// A line that may have defined the name without the rehearsal's seeing it.
fn Rehearsal.unseen_definition(self, scope: ScopeId, name: Str) -> Place? {
  @scopes[scope].opened_at else @scopes[scope].maybe_set.get(name)
}

// Whether a real run may find a name that the rehearsal lacks.
fn Rehearsal.may_have_unseen(self, scope: ScopeId, name: Str, error: ErrorKind) -> Bool {
  // A plain folder may only share its name with a library, or be one part of a namespace package.
  if @may_have_other_parts(@scopes[scope].module) { return true }
  if error is :name_error and @unfollowed.may_have_more_builtins { return true }
  if @may_have_submodule(scope, name) { return true }

  // A module that only may have been loaded may really be loaded later, and take other branches.
  @scopes[scope].made_in is not :sure and @definition(scope, name, 1) is not none
}

fn Rehearsal.standard_attribute(edit self, scope: ScopeId, name: Str) -> Value {
  if name == "__name__" { return :text(@scopes[scope].module) }
  if name == "__package__" and @scopes[scope].kind is :module(package) and not package.is_empty() {
    return :text(package)
  }

  // Code can add names through the one, and submodules through the other.
  if name is "__dict__" | "__path__" { @expose(scope) }
  :unknown
}

fn Rehearsal.is_compiled(self, scope: ScopeId) -> Bool {
  @project.files.get(@scopes[scope].file) is some(:compiled)
}

// Any of a module's names may have been set just now.
fn Rehearsal.open(edit self, scope: ScopeId) {
  @mark_open(scope)
  for name in @scopes[scope].names.values.keys() { @scopes[scope].forget_literal(name) }
}

// Any of them may be set from now on, by code that isn't followed.
fn Rehearsal.expose(edit self, scope: ScopeId) {
  @mark_open(scope)
  @scopes[scope].is_exposed = true
}

fn Rehearsal.mark_open(edit self, scope: ScopeId) {
  if @scopes[scope].opened_at is none { @scopes[scope].opened_at = @here() }
}

// A cycle is to blame only if the name would have been there once its module had finished.
fn Rehearsal.diagnose(self, scope: ScopeId, take absent: Absent, error: ErrorKind) -> Finding {
  proved require 0 <= scope < @scopes.size and not @scopes[scope].names.values.has(absent.name)
  claim result.stack == @frames() and result.error == error
  claim if result.problem.half_loaded_name() is some((_, name)) { name == absent.name }

  // The module that's blamed is the one that lacks the name, and it's half-loaded.
  claim if result.problem is :too_early(_, half_loaded) and half_loaded.star is none {
    half_loaded.module == @scopes[scope].module
      and half_loaded.defined_so_far == @scopes[scope].names.values.keys()
      and any activation in @stack { activation.scope == scope }
  }

  claim if result.problem is :unfinished_submodule(_, package) {
    package == @scopes[scope].module and @is_running("{package}.{absent.name}")
  }

  stack = @frames()
  module = @scopes[scope].module
  if @is_running("{module}.{absent.name}") {
    return Finding(stack, error, :unfinished_submodule(absent, module))
  }

  if @interrupted_at(scope) is some(line) {
    definition = @definition(scope, absent.name, line)
    if definition is not none or @may_import_submodule(module, absent.name) {
      defined_so_far = @scopes[scope].names.values.keys()
      half_loaded = HalfLoaded { module, defined_so_far, definition }
      return Finding(stack, error, :too_early(absent, half_loaded))
    }
  }

  if @missed_by_star(scope, absent.name) is some(half_loaded) {
    return Finding(stack, error, :too_early(absent, half_loaded))
  }

  Finding(stack, error, :undefined(absent, module))
}

// A package gets a submodule as an attribute only if something imports it.
fn Rehearsal.may_import_submodule(self, package: Str, name: Str) -> Bool {
  location = @find_submodule(package, name) else return false
  running = @stack.map(activation => {
    (@scopes[activation.scope].file, @scopes[activation.scope].module == "__main__")
  })

  @project.files_reached(@search_path, running).any(file => {
    location.file == file or location.folders.any(folder => file.starts_with("{folder}/"))
  })
}

// Whether a module's own body is on the stack, which is what it is to be half-loaded.
fn Rehearsal.is_running(self, module: Str) -> Bool {
  @stack.any(activation => {
    @scopes[activation.scope].kind is :module(_) and @scopes[activation.scope].module == module
  })
}

// The line at which a half-loaded module waits for another module's code.
fn Rehearsal.interrupted_at(self, scope: ScopeId) -> Int? {
  position = try @stack.find_where(activation => activation.scope == scope)
  module = @scopes[scope].module
  is_waiting = @stack[position..].any(activation => @scopes[activation.scope].module != module)
  if is_waiting { @stack[position].line } else { none }
}

// The line that will define a name in a module, if the module runs on to its end.
fn Rehearsal.definition(self, scope: ScopeId, name: Str, line_reached: Int) -> Place? {
  :module(package) = @scopes[scope].kind else panic("it's a module's scope")
  file = @scopes[scope].file
  rest = RestOfModule { module: @scopes[scope].module, file, package, line_reached }
  var seen = Set<Text>()
  Place { file, line: try @defining_line(rest, name, edit seen) }
}
