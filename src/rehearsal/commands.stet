// What argparse's and click's subcommands have in common.
part of rehearsal

// The words that a parser or a command reads, or none if it's given a list that's written out.
fn Rehearsal.command_line(self, arguments: [Passed]) -> List<Text>? {
  if argument(arguments, 0, "args") is some(given) and @written_items(given) is not none {
    return none
  }

  @tool.words
}

// This line may add subcommands that can't be listed.
fn Rehearsal.note_gap(edit self, menu: MenuId?) {
  @tool.menus.add_gap(menu, @here())
  @note(:unlisted_subcommands)
}

// Called for a call of something unknown, which may be a parser or a group that was lost sight of.
fn Rehearsal.note_stray_call(edit self, callee: Value, arguments: [Passed]) {
  if not @tool.is_followed { return }

  name = if callee is :member(own) | :foreign(own) { own[..] } else { "" }
  may_be_own = callee is not :foreign(_)
  if name is "add_command" | "command" | "group"
      and arguments.first() is some(first)
      and (first.value is :command(_)
        or (first.passing is :by_position and first.value.has_code())) {
    return @note_stray_commands()
  }

  place = if name.starts_with("parse_") and name.ends_with("_args") {
    if @command_line(arguments) is none { return }
    if not @tool.may_have_subcommands and not (may_be_own and @mentions_subparsers()) { return }
    @here()
  } else {
    if not may_be_own or @project.interpreter.plain_methods.has(name) { return }
    @tool.group_lost_at else return
  }

  if @tool.menus.add_lost_reading(place) {
    @notes.push_unique(Note { place, remark: :unlisted_subcommands })
  }
}

// The code that makes a parser may not have been followed, as with a dataclass's default_factory.
fn Rehearsal.mentions_subparsers(self) -> Bool {
  @modules.by_name.any((_, module) => {
    @project.source(module.location.file else "") is some(code)
      and code.expressions.any(expression => expression is :attribute(_, "add_subparsers", _))
  })
}

// Called for a value that's given to code that isn't followed, and which may add to it.
fn Rehearsal.let_go(edit self, value: Value) {
  @note_new_commands(value)
  match value {
    :parser(parser) => @tool.parsers[parser].has_unnamed_options = true
    :subparsers(parser) => @note_gap(@tool.parsers[parser].menu)
    :namespace(namespace) | :namespace_dict(namespace) => @tool.namespaces[namespace].absent.clear()
    :command(command) if @tool.commands[command].is_group => {
      @lose_group()
      @note_gap(@tool.commands[command].menu)
    }
    :collection(id) => {
      @tool.collections[id].let_go()
      @release_handlers(id)
    }
    else => {}
  }
}

// An instance of the project's own kind of parser or group acts through one of the library's.
fn Rehearsal.add_library_part(
  edit self,
  instance: InstanceId,
  class: ClassId,
  arguments: [Passed],
) {
  if not @tool.is_followed { return }

  has_own_init = @find_member(class, "__init__") is some(:function(_))
  given = if has_own_init {
    arguments.filter(argument => argument.passing is :by_name(_))
  } else {
    copy arguments
  }

  if @classes[class].library_bases.has(parser_class) {
    parser = @new_parser(given)
    @tool.parsers[parser].has_own_class = true
    @tool.library_parts[instance] = :parser(parser)
  } else if @classes[class].library_bases.any(path => is_group_class(path)) {
    maker = CommandMaker { arguments: given, is_group: true, owner: none }
    group = @new_command(maker, keyword(given, "callback") else Value.nothing)
    @note_gap(@tool.commands[group].menu)
    @tool.library_parts[instance] = :command(group)
  }
}

fn Rehearsal.library_part(self, value: Value) -> Value {
  :object(:instance(_, some(instance))) = value else return value
  copy (@tool.library_parts.get(instance) else value)
}

// Of what an instance has been given, only parsers, results and the like are followed.
fn Rehearsal.instance_attribute(self, instance: InstanceId, name: Str) -> Value? {
  attribute = try @tool.instance_attributes.get((instance, name))
  if @library_part(attribute.value).is_tracked() { attribute.value } else { none }
}

// Whether it's a parser, a group or the like, and not just a collection that might hold one.
fn Rehearsal.is_about_commands(self, value: Value) -> Bool {
  if value is :object(:instance(_, some(instance))) { return @tool.library_parts.has(instance) }
  value is not :collection(_) and value.is_tracked()
}

fn is_command_library(value: Value) -> Bool {
  value.outside_path() is some(path) and path.cut('.').0 is "argparse" | "click"
}

// If a variable may be argparse's or click's, or else another library's or None, it's taken for
// theirs. The other is likely to stand in for it, as rich_click does.
fn Rehearsal.fallback(self, scope: ScopeId, name: Str, value: Value) -> Value? {
  if not @tool.is_followed { return none }

  earlier = try @scopes[scope].names.values.get(name)
  if stands_in_for(earlier, value) { return value }
  if stands_in_for(value, earlier) { earlier } else { none }
}

fn stands_in_for(other: Value, library: Value) -> Bool {
  is_command_library(library)
    and not is_command_library(other)
    and (other.is_outside() or other is :foreign(_) | :nothing)
}

// A wrapper's *args and **kwargs hold the parsers and the like that it's given, and nothing else.
fn Rehearsal.pass_on_extras(edit self, closure: ClosureId, scope: ScopeId, arguments: [Passed]) {
  if not arguments.any(argument => @is_about_commands(argument.value)) { return }

  function = copy @function_of(closure)
  sure = arguments.find_where(argument => argument.passing is :unpacked) else arguments.size
  items = values_of(
    extra_arguments(function, arguments[..sure])
      .filter(argument => argument.passing is :by_position)
  )
  if function.rest is some(name) and items.any(item => @is_about_commands(item)) {
    rest = @new_collection(:tuple, items.map(item => @if_about_commands(item)))
    @scopes[scope].names.define(name, rest)
  }

  named = extra_arguments(function, arguments)
    .filter(argument => argument.passing is :by_name(_) and @is_about_commands(argument.value))
  if function.rest_by_name is some(name) and not named.is_empty() {
    rest = @new_dict(named.flat_map(argument => name_and_value(argument)))
    @scopes[scope].names.define(name, rest)
  }
}

fn Rehearsal.if_about_commands(self, value: Value) -> Value {
  if @is_about_commands(value) { value } else { :unknown }
}

// Takes the parsers and the like out of an argument that's unpacked, which may have more items.
fn Rehearsal.spread(self, argument: Passed) -> List<Passed> {
  var all = List<Passed>()
  if argument is Passed { passing: :unpacked, value: :collection(id) }
      and @state_of(id) is :intact {
    items = @tool.collections[id].items
    if @tool.collections[id].kind is :dict(values) {
      for at, value in values {
        if items[at] is :text(name) and @is_about_commands(value) {
          all.push(Passed { passing: :by_name(name), value })
        }
      }
    } else if @tool.collections[id].kind is not :set
        and items.any(item => @is_about_commands(item)) {
      all = items.map(item => Passed { passing: :by_position, value: @if_about_commands(item) })
    }
  }

  all.push(argument)
  all
}
