// `from module import *`, which copies just the names that the module has at that moment.
part of rehearsal

// An `import *` that was run while its source was half-loaded.
type EarlyStar { module: Text, place: Place, defined_so_far: List<Text>, line_reached: Int }

// What a module has still to run.
type RestOfModule { module: Str, file: Str, package: Str, line_reached: Int }

fn Rehearsal.run_import_all(edit self, origin: Origin) fails Stop {
  scope = @module_scope()
  imported = @import_origin(origin)
  :module(module) = imported else {
    @open(scope)
    if imported is :outside(library) {
      for name in @tool.starred_names(library) { @define(name, :outside("{library}.{name}")) }
    }

    return
  }

  source = @modules.started(module).scope
  names = @scopes[source].names

  if @scopes[source].opened_at is not none or @is_compiled(source) { @open(scope) }
  if @stack.first_where(activation => activation.scope == source)?.line is some(line_reached) {
    // A module that only may be loaded now may really be loaded later, and get more names.
    if @scopes[scope].made_in is not :sure { @open(scope) }
    star = EarlyStar { module, place: @here(), defined_so_far: names.values.keys(), line_reached }
    @scopes[scope].early_stars.push(star)
  }

  for star in copy @scopes[source].early_stars { @scopes[scope].early_stars.push_unique(star) }
  for name, place in copy @scopes[source].maybe_set { @scopes[scope].maybe_set[name] = place }

  if not names.values.has("__all__") {
    for name, value in names.values {
      if not name.starts_with("_") { @define(name, @as_known(source, name, value)) }
    }
  } else if @project.source(@scopes[source].file)?.exports is some(exports) {
    for name in exports { @import_if_submodule(module, name) }
    for name in exports {
      @define(name, @module_attribute(module, name, :attribute_error))
    }
  } else {
    // It isn't known just what __all__ lists.
    @risk_listed_names(source)
    @open(scope)
    @scopes[scope].latest_in_doubt.clear()
    for name, value in names.values {
      @scopes[scope].names.maybe_define(name, value.unless_literal())
    }
  }
}

// A half-loaded module's __all__ probably has the names that were written into it so far.
fn Rehearsal.risk_listed_names(edit self, source: ScopeId) {
  project = @project
  line_reached = @interrupted_at(source) else return
  for listed in (project.source(@scopes[source].file) else panic("it's running")).listed_names {
    if listed.line <= line_reached { @risk_if_to_come(source, listed.name, :attribute_error) }
  }
}

fn Rehearsal.missed_by_star(self, scope: ScopeId, name: Str) -> HalfLoaded? {
  claim if result is some(half_loaded) {
    half_loaded.star is not none and not half_loaded.defined_so_far.has(name)
  }

  for star in @scopes[scope].early_stars {
    source = @modules.started(star.module).scope
    if star.defined_so_far.has(name) or not @would_export(@scopes[source].file, name) { continue }

    definition = @definition(source, name, star.line_reached) else continue
    return HalfLoaded {
      module: star.module,
      defined_so_far: star.defined_so_far,
      definition,
      star: star.place,
    }
  }

  none
}

fn Rehearsal.would_export(self, file: Str, name: Str) -> Bool {
  if @project.source(file)?.exports is some(exports) {
    exports.has(name)
  } else {
    not name.starts_with("_")
  }
}

// The line that will define a name, by itself or through a chain of `import *`.
fn Rehearsal.defining_line(self, rest: RestOfModule, name: Str, edit seen: Set<Text>) -> Int? {
  if not seen.add(rest.file) { return none }

  code = try @project.source(rest.file)
  if code.definitions.get(name) is some(sites)
      and sites.first_where(site => site.is_to_come(rest.module, rest.line_reached)) is some(next) {
    return next.line
  }

  for star in code.stars {
    if not star.site.is_to_come(rest.module, rest.line_reached) { continue }

    module = absolute_name(rest.package, star.origin) else continue
    location = @project.locate(@search_path, module) else continue
    file = location.file else continue
    package = if location.folders.is_empty() { split_module(module).0 } else { module[..] }
    source = RestOfModule { module, file, package, line_reached: 1 }
    if @would_export(file, name) and @defining_line(source, name, edit seen) is not none {
      return star.site.line
    }
  }

  none
}
