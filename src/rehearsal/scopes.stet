// Where names are defined and looked up, and who's to blame when one is absent.
part of rehearsal

// Every module has these before its first line runs.
const module_attributes: List<Text> = [
  "__annotations__", "__builtins__", "__cached__", "__class__", "__dict__", "__doc__", "__file__",
  "__loader__", "__name__", "__package__", "__path__", "__spec__",
]

type Scope {
  module: Text,
  title: Text,
  file: Text,  // It's empty for a namespace package, which has no code.
  kind: ScopeKind,
  made_in_doubt: Int?,
  names: Names = Names.new(),
  is_open: Bool = false,  // It may have names that the rehearsal didn't see being defined.
}

type ScopeKind =
  | module(package: Text)  // The package is where its relative imports start.
  | class(parent: ScopeId, globals: Set<Text>)

fn Rehearsal.add_scope(edit self, parent: ScopeId, name: Str, take kind: ScopeKind) -> ScopeId {
  module = @scopes[parent].module
  file = @scopes[parent].file
  @scopes.push(Scope {
    module,
    title: "{module}.{name}",
    file,
    kind,
    made_in_doubt: @doubt?.number,
  })

  @scopes.size - 1
}

fn Rehearsal.module_scope(self) -> ScopeId {
  @modules.started(@scopes[@current_scope()].module).scope
}

fn Rehearsal.names_of(self, module: Str) -> read Names {
  from self

  @scopes[@modules.started(module).scope].names
}

// The scope that the running code's assignments to this name go to.
fn Rehearsal.owner_of(self, name: Str) -> ScopeId {
  scope = @current_scope()
  if @scopes[scope].kind is :class(_, globals) and globals.has(name) {
    @module_scope()
  } else {
    scope
  }
}

fn Rehearsal.define(edit self, name: Str, value: Value) { @define_in(@owner_of(name), name, value) }

fn Rehearsal.define_in(edit self, scope: ScopeId, name: Str, value: Value) {
  if @is_certain_for(scope) {
    @scopes[scope].names.define(name, value)
  } else {
    @scopes[scope].names.maybe_define(name, value)
  }
}

fn Rehearsal.delete(edit self, name: Str) {
  scope = @owner_of(name)
  if @is_certain_for(scope) { @scopes[scope].names.delete(name) }
}

// Drops what's known of a variable's value, if it's defined.
fn Rehearsal.forget(edit self, name: Str) {
  edit names = @scopes[@owner_of(name)].names
  if names.values.has(name) { names.define(name, :unknown) }
}

fn Rehearsal.variable(edit self, name: Str) -> Value fails Stop {
  owner = @scopes[@owner_of(name)]
  if owner.names.values.get(name) is some(value) { return value }
  if owner.kind is :class(_, _) and name is "__module__" | "__qualname__" { return :unknown }

  scope = @module_scope()
  is_global = @scopes[scope].names.values.has(name) or module_attributes.has(name)
  if @project.interpreter.builtins.has(name) and not is_global {
    return :outside("builtins.{name}")
  }

  @global(scope, name, :name_error)
}

fn Rehearsal.module_attribute(edit self, module: Str, name: Str, error: ErrorKind) -> Value
    fails Stop {
  @global(@modules.started(module).scope, name, error)
}

// Gets a name from a module's scope, or reports that it's absent.
fn Rehearsal.global(edit self, scope: ScopeId, name: Str, error: ErrorKind) -> Value fails Stop {
  absent = match take @scopes[scope].names.look_up(name) {
    :found(value) => return value
    :absent(absent) => absent
  }

  if name == "__name__" { return :text(@scopes[scope].module) }
  if not module_attributes.has(name) and not @scopes[scope].is_open {
    @report(error, @diagnose(scope, absent))
  }

  :unknown
}

// A cycle is to blame only if the name would have been there once its module had finished.
fn Rehearsal.diagnose(self, scope: ScopeId, take absent: Absent) -> Problem {
  module = @scopes[scope].module
  if @modules.is_loading("{module}.{absent.name}") { return :unfinished_submodule(absent, module) }

  definition = @definition(scope, absent.name)
  has_submodule = @find_submodule(module, absent.name) is not none
  if @is_interrupted(module) and (definition is not none or has_submodule) {
    defined_so_far = @scopes[scope].names.values.keys()
    return :too_early(absent, HalfLoaded { module, defined_so_far, definition })
  }

  :undefined(absent, module)
}

// Whether the module is half-loaded, and waits for another module's code.
fn Rehearsal.is_interrupted(self, module: Str) -> Bool {
  scope = @modules.started(module).scope
  position = @stack.find_where(activation => activation.scope == scope) else return false
  @stack[position..].any(activation => @scopes[activation.scope].module != module)
}

fn Rehearsal.definition(self, scope: ScopeId, name: Str) -> Place? {
  file = @scopes[scope].file
  :parsed(code) = try @project.files.get(file) else return none
  Place { file, line: try code.definitions.get(name) }
}
