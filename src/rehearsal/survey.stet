// Finds what code that may have run could have done, without rehearsing it. A survey only reads the
// rehearsal, so it can't load a module or fail.
//
// It takes each statement once, whatever the conditions. A function that's mentioned counts as
// called, and so does a method whose name is used, if its class has been seen.
part of rehearsal

type Effect =
  | loads(module: Text)        // One that hadn't been started.
  | loads_any(since: ScopeId)  // Any module from this scope on.
  | changes(module: Text, Change)
  | rebinds(ScopeId, name: Text)  // A call's variable, through nonlocal.

type Change = sets(name: Text) | adds_submodule(name: Text) | sets_any

// A block to survey, and where its variables are.
type Body {
  module: Text,
  file: Text,
  package: Text,
  block: BlockId,
  scope: ScopeId? = none,  // The one around its functions, if the module has been started.
  functions: List<ExpressionId> = [],  // Those that it's inside, whose locals have no known values.
  class: Text? = none,
}

// Something that may have been used.
type Lead =
  | seen(Value)   // It may have been called, and so may its methods whose names are used.
  | whole(Value)  // Any of its methods may have been.
  | global(module: Text, name: Text)
  | method(name: Text, Body)  // One of a class that the rehearsal hasn't come to.
  | body(Body)

type Variable = global(module: Text, name: Text) | local(ScopeId, name: Text)

type Survey {
  waiting: Map<Use, List<Lead>> = Map(),  // The leads that become due if this use is made.
  used: Set<Use> = Set(),
  due: List<Lead> = [],
  done: Set<Lead> = Set(),
  current: Lead = :seen(:unknown),
  readers: Map<Variable, Set<Lead>> = Map(),
  // What surveyed imports have bound, by module and name.
  imported: Map<(Text, Text), Value> = Map(),
  // What's done to a value that isn't known may be done to any module that has been passed around.
  loose_modules: Set<Text> = Set(),
  loose_changes: Set<Change> = Set(),
  effects: List<Effect> = [],
}

fn Survey.file(edit self, use: Use, take lead: Lead) {
  if @used.has(use) { @due.push(lead) } else { @waiting.get_or_insert(use, []).push(lead) }
}

fn Survey.mark_used(edit self, use: Use) {
  if @used.add(use) { @due.append(@waiting.swap_remove(use) else return) }
}

// What was put in an attribute whose name isn't known may be this member.
fn Survey.use_member(edit self, rehearsal: Rehearsal, use: Use) {
  @mark_used(use)
  if not rehearsal.is_plain_method(use) { @mark_used(:any_attribute) }
}

fn Survey.see(edit self, value: Value) {
  if value.has_code() or value is :collection(_) { @due.push(:seen(value.blurred())) }
}

fn Survey.watch(edit self, variable: Variable) {
  @readers.get_or_insert(variable, Set()).add(@current)
}

// What has used a variable is surveyed again after the next call, if that has a new value.
fn Survey.note_definition(edit self, variable: Variable) {
  for reader in @readers.swap_remove(variable) else return {
    if @done.swap_remove(reader) { @due.push(reader) }
  }
}

// Follows the leads that are due, and returns the effects that they show.
fn Survey.finish(edit self, rehearsal: Rehearsal) -> List<Effect> {
  while @due.pop() is some(lead) {
    if not @done.add(lead) { continue }
    @current = copy lead
    match lead {
      :whole(value) => {
        @see(value)
        @due.append(rehearsal.members_of(value).values())
      }
      :seen(value) => @look_into(rehearsal, value)
      :global(module, name) => @see(@global(rehearsal, module, name))
      :method(name, body) => @file(:attribute(name), :body(body))
      :body(body) => {
        code = rehearsal.project.source(body.file) else panic("only parsed files have bodies")
        @block(rehearsal, code, body, body.block)
      }
    }
  }

  replace(edit @effects, [])
}

fn Survey.look_into(edit self, rehearsal: Rehearsal, value: Value) {
  match value {
    :function(closure) | :descriptor(_, closure) => {
      @due.push(:body(rehearsal.body_of(closure)))
      for default in rehearsal.closures[closure].defaults { @see(default) }
    }
    :unknown => @mark_used(:bare_call)
    :member(name) => @mark_used(Use.of_attribute(name))
    :method(closure, receiver) => {
      @see(:function(closure))
      @see(:object(receiver))
    }
    :given_context(inner) | :perhaps(inner) => @see(inner)
    :collection(id) => for handler in rehearsal.kept.withheld.get(id) else return { @see(handler) }
    :module(module) => {
      @loose_modules.add(module)
      for change in @loose_changes { @effects.push(:changes(module, change)) }
    }
    else => {}
  }

  for name, member in rehearsal.members_of(value) {
    if is_special(name) { @due.push(member) } else { @file(Use.of_attribute(name), member) }
  }
}

// Python calls such a method without its being named.
fn is_special(name: Str) -> Bool { name.starts_with("__") }

fn Rehearsal.body_of(self, closure: ClosureId) -> Body {
  scope = @closures[closure].scope
  module = @scopes[scope].module
  :module(package) =
    @scopes[@modules.started(module).scope].kind else panic("it's a module's scope")
  Body {
    module,
    file: @scopes[scope].file,
    package,
    block: @function_of(closure).body,
    scope,
    functions: [@closures[closure].definition],
  }
}

fn Body.has_local(self, code: Source, name: Str) -> Bool {
  @functions.any(id => code.expressions[id] is :function(function) and function.locals.has(name))
}

fn Survey.block(edit self, rehearsal: Rehearsal, code: Source, body: Body, block: BlockId) {
  if code.idle_blocks.has((block, body.module == "__main__")) { return }

  for statement in code.blocks[block] {
    for part in statement.action.expressions() { @see(@value(rehearsal, code, body, part)) }
    for target in statement.action.targets() { @assign(rehearsal, code, body, target) }
    match statement.action {
      :import_module(path, alias) => {
        module = @load(rehearsal, path)
        top = path.cut('.').0
        @imported[(body.module, alias else top)] = if alias is none {
          @load(rehearsal, top)
        } else {
          module
        }

        @assign(rehearsal, code, body, :variable(alias else top))
      }
      :import_names(origin, names) => {
        @import_names(rehearsal, body, origin, names)
        for item in names { @assign(rehearsal, code, body, :variable(item.alias)) }
      }
      :import_all(origin) => {
        file = rehearsal.project.locate(
          rehearsal.search_path,
          absolute_name(body.package, origin) else "",
        )?.file
        names = rehearsal.project.source(file else "")?.definitions.keys() else []
        @import_names(rehearsal, body, origin, names.map(name => ImportedName {
          name,
          alias: name,
        }))
      }
      else => {}
    }

    for inner in statement.action.blocks() { @block(rehearsal, code, body, inner) }
  }
}

// Returns the module, which the rehearsal may not have started.
fn Survey.load(edit self, rehearsal: Rehearsal, module: Str) -> Value {
  if rehearsal.modules.by_name.has(module) { return :module(module) }

  (parent, own_name) = split_module(module)
  if not parent.is_empty() { _ = @load(rehearsal, parent) }
  location = rehearsal.project.locate(rehearsal.search_path, module) else return :outside(module)
  @effects.push(:loads(module))
  if not parent.is_empty() { @effects.push(:changes(parent, :adds_submodule(own_name))) }
  if location.file is some(file) and rehearsal.project.source(file) is some(code) {
    package = if location.folders.is_empty() { parent } else { module }
    @due.push(:body(Body { module, file, package, block: code.body }))
  }

  :module(module)
}

fn Survey.import_names(
  edit self,
  rehearsal: Rehearsal,
  body: Body,
  origin: Origin,
  names: [ImportedName],
) {
  source = absolute_name(body.package, origin) else return
  is_own = @load(rehearsal, source) is :module(_)
  for item in names {
    value = if is_own {
      @peek(rehearsal, source, item.name)
    } else {
      Value.outside("{source}.{item.name}")
    }

    if value is :module(module) { _ = @load(rehearsal, module) }
    if is_own and value is not :module(_) {
      @file(:variable(body.module, item.alias), :global(source, item.name))
    }

    @imported[(body.module, item.alias)] = value
  }
}

fn Survey.peek(self, rehearsal: Rehearsal, module: Str, name: Str) -> Value {
  if rehearsal.modules.by_name.get(module) is some(started)
      and rehearsal.scopes[started.scope].latest_value(name) is some(value) {
    return value
  }

  if @imported.get((copy module, copy name)) is some(value) { return value }
  submodule = "{module}.{name}"
  if rehearsal.project.locate(rehearsal.search_path, submodule) is none {
    :foreign(name)
  } else {
    :module(submodule)
  }
}

fn Survey.global(edit self, rehearsal: Rehearsal, module: Str, name: Str) -> Value {
  if rehearsal.modules.by_name.has(module) { @watch(:global(module, name)) }
  @mark_used(:variable(module, name))
  @peek(rehearsal, module, name)
}

fn Survey.variable(edit self, rehearsal: Rehearsal, code: Source, body: Body, name: Str) -> Value {
  if name == "__name__" { return :text(body.module) }
  if body.has_local(code, name) {
    @mark_used(:variable(body.module, name))
    return copy (@imported.get((body.module, copy name)) else Value.unknown)
  }

  if body.scope is some(scope) {
    owner = rehearsal.enclosing_owner(scope, name)
    if rehearsal.scopes[owner].kind is :call(_) {
      @watch(:local(owner, name))
      return rehearsal.scopes[owner].latest_value(name) else :unknown
    }
  }

  value = @global(rehearsal, body.module, name)
  is_builtin = rehearsal.project.interpreter.builtins.has(name) and not code.definitions.has(name)
  if is_builtin and not value.has_code() { :outside("builtins.{name}") } else { value }
}

// The caller decides whether the value itself counts as seen.
fn Survey.value(
  edit self,
  rehearsal: Rehearsal,
  code: Source,
  body: Body,
  expression: ExpressionId,
) -> Value {
  for part in code.expressions[expression].parts() { @see(@value(rehearsal, code, body, part)) }
  match code.expressions[expression] {
    :variable(name, _) => @variable(rehearsal, code, body, name)
    :attribute(owner, name, _) => @attribute(rehearsal, @value(rehearsal, code, body, owner), name)
    :call(call) => {
      callee = @value(rehearsal, code, body, call.callee)
      arguments = call.arguments.map(argument => Passed {
        passing: argument.passing,
        value: @value(rehearsal, code, body, argument.value),
      })

      @call(rehearsal, body.module, callee, arguments)
    }
    :function(function) => {
      @define_function(body, expression, function)
      :foreign(function.name)
    }
    :class(class) => {
      @block(rehearsal, code, Body { ..copy body, class: class.name }, class.body)
      :foreign(class.name)
    }
    :text(text) => :text(text)
    :item(owner, key) => match (
      @value(rehearsal, code, body, owner),
      @value(rehearsal, code, body, key),
    ) {
      (:outside("sys.modules"), :text(module)) => @load(rehearsal, module)
      (collection, _) => {
        @see(collection)
        :unknown
      }
    }
    else => :unknown
  }
}

fn Survey.define_function(edit self, outer: Body, definition: ExpressionId, function: Function) {
  name = function.name
  var body = Body { ..outer, block: function.body, class: none }
  body.functions.push(definition)
  if name.starts_with("<") { return @due.push(:body(body)) }  // A lambda or a comprehension.

  is_named = outer.class is not none and not is_special(name)
  @file(
    :variable(outer.module, outer.class else name),
    if is_named { :method(name, body) } else { :body(body) },
  )
}

fn Survey.attribute(edit self, rehearsal: Rehearsal, owner: Value, name: Str) -> Value {
  if owner.outside_path() is some(path) { return :outside("{path}.{name}") }
  if owner is :module(module) {
    if name == "__dict__" { @change(owner, :sets_any) }
    return @global(rehearsal, module, name)
  }

  @see(owner)
  @use_member(rehearsal, Use.of_attribute(name))
  :member(name)
}

fn Survey.call(
  edit self,
  rehearsal: Rehearsal,
  caller: Str,
  callee: Value,
  arguments: [Passed],
) -> Value {
  behavior = if callee is :outside(path) { behavior_of(path) } else { Behavior.unknown }
  values = values_of(arguments)
  match (behavior, values) {
    (:imports_module, _) if imported_name(arguments) is some(module) =>
      return @load(rehearsal, module)
    (:imports_top_level, [:text(module)]) => return @load(rehearsal, module)
    (:imports_module | :imports_top_level, _) => @effects.push(:loads_any(rehearsal.scopes.size))
    (:gets_attribute, [owner, :text(name), ..]) => return @attribute(rehearsal, owner, name)
    (:gets_attribute, [owner, ..]) if owner.has_code() => @due.push(:whole(owner.blurred()))
    (:gets_attribute, _) => @mark_used(:computed_attribute)
    (:sets_attribute, [owner, name, value]) => {
      @change(owner, if name is :text(known) { :sets(known) } else { :sets_any })
      @see(value)
      return :nothing
    }
    (:reaches_names, [:module(module)]) => @change(:module(module), :sets_any)
    (:reaches_names, []) if callee is :outside("builtins.globals") =>
      @change(:module(caller), :sets_any)
    (:runs_text, _) => @change(:module(caller), :sets_any)
    else => {}
  }

  if callee is :unknown { @mark_used(:bare_call) }
  @see(callee)
  for value in values { @see(value) }
  if callee.outside_path() is some(name) and not item_givers.has(split_module(name).1) {
    :foreign(name)
  } else {
    :unknown
  }
}

fn Survey.assign(edit self, rehearsal: Rehearsal, code: Source, body: Body, target: Target) {
  match target {
    :variable(name) => {
      if body.functions.is_empty() or body.class is not none or body.has_local(code, name) {
        return
      }

      owner = body.scope.map(scope => rehearsal.enclosing_owner(scope, name))
      if owner is some(scope) and rehearsal.scopes[scope].kind is :call(_) {
        @watch(:local(scope, name))
        @effects.push(:rebinds(scope, name))
      } else {
        @change(:module(body.module), :sets(name))
      }
    }
    :attribute(owner, name) => if code.expressions[owner] is not :variable("self" | "cls", _) {
      @change(@value(rehearsal, code, body, owner), :sets(name))
    }
    :item(owner, key) => for part in [owner, key] { @see(@value(rehearsal, code, body, part)) }
  }
}

fn Survey.change(edit self, owner: Value, change: Change) {
  modules: List<Text> = match owner {
    :module(module) => [module]
    :unknown | :member(_) | :perhaps(_) => {
      @see(owner)
      @loose_changes.add(change)
      @loose_modules.keys()
    }
    else => return
  }

  for module in modules {
    if change is :sets(name) { @watch(:global(module, name)) }
    @effects.push(:changes(module, change))
  }
}
