// Python's import system: what's loaded, in which order, and which names an import binds.
part of rehearsal

// What earlier imports have left for later ones, apart from the modules themselves.
type Imports {
  // Modules that a real run may not have loaded, or not to their end.
  unsure_loads: Set<Text> = Set(),
  failed_loads: Map<Text, Exception> = Map(),
  caught_cycles: List<CaughtCycle> = [],
  lookalikes: Set<Text> = Set(),  // Outside modules that have been noted as perhaps the project's.
  asked_name: Text? = none,       // The submodule that a package's __getattr__ is being asked for.
}

// Loads a module's packages and then the module, unless they've been started already.
fn Rehearsal.import_module(edit self, name: Str) -> Value fails Stop {
  // A module of the project's isn't skipped, or taken for a library.
  claim if succeeds and result is :module(module) { module == name and @modules.order.has(name) }
  claim if succeeds
      and name != "__main__"
      and split_module(name).0.is_empty()
      and (old @project).find_top_level(old @search_path, name) is not none {
    result is :module(_)
  }

  if @imports.failed_loads.has(name) { @import_again(name) }
  @risk_caught_cycle(name)
  if @imports.unsure_loads.has(name) { @possible_error() }
  if @modules.by_name.has(name) {
    @revisit(name)
    return :module(name)
  }

  // While `python -m` loads the script's packages, this is an empty module, and not a file.
  if name == "__main__" { return :outside(name) }

  (package, own_name) = split_module(name)
  if package.is_empty() {
    location = @project.find_top_level(@search_path, name) else {
      @note_library(name)
      return @outside_module(name)
    }

    if location.file is none
        and @project.find_in_skipped_src(@search_path, name)?.file is not none {
      @note_library(name)  // A plain folder only shares its name.
    }

    @load(name, location, package)
    return :module(name)
  }

  if @import_module(package) is not :module(_) { return :outside(name) }

  // The package's initializer may have imported it.
  if @modules.by_name.has(name) { return @import_module(name) }

  location = @find_submodule(package, own_name) else return @missing_module(name)
  @load(name, location, package)

  // A package only gets this attribute once the submodule has finished.
  @define_in(@modules.started(package).scope, own_name, :module(name))
  :module(name)
}

// Python would load a module again after a failure, but a rehearsal starts each one only once.
fn Rehearsal.import_again(edit self, name: Str) {
  failure = @imports.failed_loads.swap_remove(name) else return
  @lose_track(:loaded_again(name))
  @open(@modules.started(name).scope)

  if failure.cause is :missing(finding)
      and finding.problem.half_loaded_name() is some((module, needed))
      and not @names_of(module).values.has(needed) {
    @add_risk(finding, @here())
  }
}

// Importing a module may bring back a cycle's error, with no handler for it this time.
fn Rehearsal.risk_caught_cycle(edit self, name: Str) {
  caught =
    @imports.caught_cycles.first_where(each_one => @may_break_again(each_one, name)) else return
  @add_risk(caught.finding, @here())
}

fn Rehearsal.may_break_again(self, caught: CaughtCycle, name: Str) -> Bool {
  // If a real run hasn't loaded the module yet, it imports its packages too.
  is_unsure = @imports.unsure_loads.has(name)
  if not caught.cut_short.any(cut => cut == name or (is_unsure and name.starts_with("{cut}."))) {
    return false
  }

  (module, needed) = caught.finding.problem.half_loaded_name() else panic("it's a cycle")
  caught.cut_short.has(module)
    or caught.cut_short.has("{module}.{needed}")
    or not @names_of(module).values.has(needed)
}

// It may not be installed.
fn Rehearsal.outside_module(edit self, name: Str) -> Value {
  if name is "builtins" | "gettext" { @unfollowed.may_have_more_builtins = true }
  if name == "click" { @tool.has_click = true }
  _ = @unknown_step()
  :outside(name)
}

// Says so if a module that wasn't found may be the project's after all.
fn Rehearsal.note_library(edit self, name: Str) {
  homes: List<Text> = if @project.find_in_skipped_src(@search_path, name) is not none {
    ["src"]
  } else {
    @project.possible_homes(name, @script)
  }

  if homes.first() is some(folder) and @imports.lookalikes.add(name) {
    @note(:off_the_path(name, folder))
  }

  if @project.lone_scripts.has(@script)
      and not @project.is_standard(name)
      and not @notes.any(note => note.remark is :unread_neighbors(_, _)) {
    @note(:unread_neighbors(name, @script))
  }
}

// Only a namespace package may have other parts in folders that weren't searched. A folder of data
// is taken to have none, unless its own package may.
fn Rehearsal.may_have_other_parts(self, package: Str) -> Bool {
  location = @modules.started(package).location
  if not @project.is_data(location) { return location.file is none }

  parent = split_module(package).0
  @may_have_other_parts(parent) or @scopes[@modules.started(parent).scope].opened_at is not none
}

fn Rehearsal.note_other_part(edit self, package: Str, submodule: Str) {
  if @may_have_other_parts(package) { @note_library(submodule) }
}

fn Rehearsal.find_submodule(self, package: Str, name: Str) -> Location? {
  @project.find(@modules.started(package).location.folders, name)
}

fn Rehearsal.missing_module(edit self, name: Str) -> Value fails Stop {
  // Other parts of a namespace package may be installed elsewhere, and code may add modules too.
  package = split_module(name).0
  parent = @modules.started(package)
  if not @may_have_other_parts(package) and @scopes[parent.scope].opened_at is none {
    @report(Finding(@frames(), :module_not_found, :no_module(name)))
  }

  @note_other_part(package, name)
  @outside_module(name)
}

// This is the only function that runs a module's body.
fn Rehearsal.load(edit self, name: Str, location: Location, parent: Str) fails Stop {
  claim if (old @modules.by_name).has(name) { succeeds and identical(self, old self) }
  claim if succeeds and (old @modules.by_name).has(name) { Rehearsal.run_module never called }
  claim if not (old @modules.by_name).has(name) { Rehearsal.run_module called }
  claim @modules.order.has(name)

  scope = @scopes.size
  ticket = @modules.start(name, location, scope) else return
  package = if location.folders.is_empty() { parent } else { name }
  @scopes.push(Scope {
    module: name,
    title: name,
    file: location.file else "",
    kind: :module(package),
    made_in: @stretch(),
  })

  // This is where run_module will look.
  prove @modules.started(name).location == location

  // Either this module can be read too, or running it gives up.
  prove are_readable(@project, @modules)
    or not are_readable(old @project, old @modules)
    or (location.file is some(file) and not is_readable(@project, file))

  errors_before = @certainty.possible_errors
  @run_module(ticket, scope) catch stop {
    @modules.finish(take ticket, :failed)
    match stop {
      :raised(exception) | :dead_end(:raises(exception)) => @imports.failed_loads[name] = exception
      :dead_end(_) => @imports.failed_loads[name] = Exception {
        class: :unknown,
        cause: :own(@frames()),
      }
      :gave_up => {}
    }

    fail stop
  }

  @modules.finish(take ticket, :loaded)
  @apply_early_changes(scope)
  if @certainty.doubt is not none or @certainty.possible_errors > errors_before {
    @imports.unsure_loads.add(name)
  }

  // A real run may load it later, or again, when its `import *` would bring more names.
  if @uncertainty() is not none and not @scopes[scope].early_stars.is_empty() { @open(scope) }
}

fn Rehearsal.run_module(edit self, ticket: Ticket, scope: ScopeId) fails Stop {
  claim if (old @modules).started(ticket.name).location.file is some(file)
      and not is_readable(old @project, file) {
    fails :gave_up and @obstacle is not none
  }

  project = @project
  file = copy (@modules.started(ticket.name).location.file else return)
  match project.files.get(file) else panic("a module's file is in the project") {
    :parsed(code) => {
      @unfollowed.late_attributes.add_all(code.late_attributes)
      @tool.start_file(code)
      @in_frame(scope, rehearsal => { _ = rehearsal.run_body(code, code.body) })
    }
    :unreadable(reason) => fail @give_up(:cannot_read(@frames(), file, reason))
    :compiled => {}
  }
}

// `import a.b.c` binds a, and `import a.b.c as d` binds the last module.
fn Rehearsal.run_import(edit self, path: Str, alias: Str?) fails Stop {
  module = @import_module(path)
  (top, rest) = path.cut('.')
  var value = @import_module(top)
  name = alias else return @define(top, value)

  // Python finds the last module by going down from the first.
  if module is :module(_) and rest is some(parts) {
    for part in parts.split('.') { value = @imported_value(value, part) }
  } else {
    value = module
  }

  @define(name, value)
}

fn Rehearsal.run_import_from(edit self, origin: Origin, imported: [ImportedName]) fails Stop {
  source = @import_origin(origin)

  // Python loads all of the submodules before it binds any of the names.
  if source is :module(package) {
    for item in imported { @import_if_submodule(package, item.name) }
  }

  for item in imported { @define(item.alias, @imported_value(source, item.name)) }
}

fn Rehearsal.import_origin(edit self, origin: Origin) -> Value fails Stop {
  :module(package) = @scopes[@module_scope()].kind else panic("it's a module's scope")
  if absolute_name(package, origin) is some(name) { return @import_module(name) }

  @report(Finding(@frames(), :import_error, :no_parent_package))
  :unknown
}

// Returns none if a relative import has more dots than there are packages.
fn absolute_name(package: Str, origin: Origin) -> Text? {
  if origin.level == 0 { return origin.path }

  var base = package
  for _ in 1..origin.level { base = split_module(base).0 }
  if base.is_empty() { return none }
  if origin.path.is_empty() { base } else { "{base}.{origin.path}" }
}

fn Rehearsal.import_if_submodule(edit self, package: Str, name: Str) fails Stop {
  submodule = "{package}.{name}"
  if @names_of(package).values.get(name) is some(value) {
    if value == :module(submodule) {
      @risk_caught_cycle(submodule)
      @revisit(submodule)
    }

    return
  }

  if @find_submodule(package, name) is none { return @note_other_part(package, submodule) }
  was_started = @modules.by_name.has(submodule)
  match @ask_for_submodule(package, name) {
    :given(_) => {}
    :refused => {
      // If the __getattr__'s own load of it failed, Python tries again. The first try is reported.
      if not was_started and @imports.failed_loads.get(submodule) is some(failure) {
        fail Stop.raised(failure)
      }

      @import_submodule(submodule)
    }
    :unsure => {
      is_new = not @modules.by_name.has(submodule)
      @maybe_do(rehearsal => rehearsal.import_submodule(submodule))

      // It isn't started if this order of loading leaves it out.
      if is_new and @modules.by_name.has(submodule) {
        @scopes[@modules.started(package).scope].names.define(name, :perhaps(:module(submodule)))
      }
    }
  }
}

fn Rehearsal.import_submodule(edit self, name: Str) fails Stop {
  _ = @import_module(name)

  // Python does this by a plain import, which ends with the top package. That matters if it failed.
  _ = @import_module(name.cut('.').0)
}

// Unlike `package.name`, `from package import name` accepts a submodule that's still loading.
fn Rehearsal.imported_value(edit self, source: Value, name: Str) -> Value fails Stop {
  :module(module) = source else return @attribute(source, name)
  submodule = "{module}.{name}"
  is_started = @modules.by_name.has(submodule) and not @imports.failed_loads.has(submodule)
  if is_started and not @names_of(module).values.has(name) {
    return match @ask_for_submodule(module, name) {
      :given(value) => value
      :refused => :module(submodule)
      :unsure => :perhaps(:module(submodule))
    }
  }

  @module_attribute(module, name, :import_error)
}
