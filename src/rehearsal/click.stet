// click's commands and groups, which are only followed when each command line is rehearsed apart.
part of rehearsal

type Command {
  name: Text?,
  body: Value,
  menu: MenuId,
  made_in: Stretch,
  is_group: Bool,
  runs_alone: Bool?,  // A group's invoke_without_command.
}

// What `command` or `group` was given, and the group whose method that was.
type CommandMaker { arguments: List<Passed>, is_group: Bool, owner: CommandId? }

type ClickRole =
  | command_class
  | group_class
  | collection_class  // A group whose subcommands are those of other groups.
  | group_base        // It's only of use as a base class.
  | makes_command
  | makes_group
  | makes_parameter
  | makes_context_passer
  | passes_context
  | other

// The names in click that are followed. `from click import *` defines those that are exported, in
// this order.
table ClickName       | spelling: Str         | role: ClickRole       | is_exported: Bool {
  command_class       | "Command"             | :command_class        | true
  command_collection  | "CommandCollection"   | :collection_class     | true
  group_class         | "Group"               | :group_class          | true
  multi_command       | "MultiCommand"        | :group_base           | false
  argument            | "argument"            | :makes_parameter      | true
  command             | "command"             | :makes_command        | true
  confirmation_option | "confirmation_option" | :makes_parameter      | true
  group               | "group"               | :makes_group          | true
  help_option         | "help_option"         | :makes_parameter      | true
  make_pass_decorator | "make_pass_decorator" | :makes_context_passer | true
  option              | "option"              | :makes_parameter      | true
  pass_context        | "pass_context"        | :passes_context       | true
  pass_meta_key       | "pass_meta_key"       | :makes_context_passer | false
  pass_obj            | "pass_obj"            | :passes_context       | true
  password_option     | "password_option"     | :makes_parameter      | true
  version_option      | "version_option"      | :makes_parameter      | true
}

// Returns none if the path isn't in click. click.group and click.decorators.group are the same.
fn click_role(path: Str) -> ClickRole? {
  name = (try path.strip_prefix("click.")).trim_prefix("core.").trim_prefix("decorators.")
  ClickName.all.first_where(known => known.spelling == name)?.role else ClickRole.other
}

fn is_group_class(path: Str) -> Bool {
  click_role(path) is some(:group_class | :collection_class | :group_base)
}

fn Rehearsal.call_click(edit self, role: ClickRole, arguments: [Passed]) -> Value fails Stop {
  _ = @skip_call(untracked(arguments))
  match role {
    :makes_command | :makes_group =>
      @decorate(CommandMaker { arguments, is_group: role is :makes_group, owner: none })
    :command_class | :group_class | :collection_class => {
      maker = CommandMaker { arguments, is_group: role is not :command_class, owner: none }
      command = @new_command(maker, keyword(arguments, "callback") else Value.nothing)
      if role is :collection_class { @note_gap(@tool.commands[command].menu) }
      :command(command)
    }
    :makes_parameter => :decorator(:parameter)
    :makes_context_passer => :outside("click.pass_context")
    :passes_context => :given_context(arguments.first()?.value else Value.unknown)
    :group_base | :other => :unknown
  }
}

// It's given a function, or else options as in @cli.command("name"), and then the function.
fn Rehearsal.decorate(edit self, take maker: CommandMaker) -> Value {
  if maker.arguments is [Passed { passing: :by_position, value }] and value.closure() is not none {
    return :command(@new_command(CommandMaker { ..maker, arguments: [] }, value))
  }

  // What isn't known may be the function, and then there's no second call.
  if maker.owner is some(group) and argument(maker.arguments, 0, "name")?.is_unknown() == true {
    @note_gap(@tool.commands[group].menu)
  }

  @tool.command_makers.push(maker)
  :command_maker(@tool.command_makers.size - 1)
}

fn Rehearsal.new_command(edit self, maker: CommandMaker, body: Value) -> CommandId {
  arguments = maker.arguments
  name = match argument(arguments, 0, "name") {
    none if has_unpacked(arguments) => none
    none | some(:nothing) => @name_of(body).map(function => command_name(function))
    some(given) => given.as_text()
  }

  class = argument(arguments, 1, "cls") else Value.nothing
  is_group = maker.is_group or @library_classes(class).any(path => is_group_class(path))
  runs_alone: Bool? = match keyword(arguments, "invoke_without_command") {
    some(given) => given.is_true()
    none => if has_unpacked(arguments) { none } else { false }
  }

  id = @tool.commands.size
  menu = @tool.menus.add_menu()
  @tool.commands.push(Command { name, body, menu, made_in: @stretch(), is_group, runs_alone })
  if maker.owner is some(group) { @add_command(group, :command(id), :nothing) }
  if is_group {
    @tool.may_have_subcommands = true
    is_plain = class is :nothing
      or class.outside_path() is some(path) and click_role(path) is not some(:collection_class)
    if not is_plain { @note_gap(menu) }
    @add_listed_commands(id, keyword(arguments, "commands") else return id)
  }

  id
}

// The name that click gives a function's command.
fn command_name(function: Str) -> Text {
  name = unicode.lower(function).replace("_", "-")
  (before, some("command" | "cmd" | "group" | "grp")) = name.cut_last('-') else return name
  before
}

fn Rehearsal.add_listed_commands(edit self, group: CommandId, listed: Value) {
  items = @written_items(listed) else return @note_gap(@tool.commands[group].menu)
  if listed is :collection(id) and @tool.collections[id].kind is :dict(commands) {
    @tool.collections[id].menu = @tool.commands[group].menu
    for at, command in copy commands { @add_command(group, command, items[at]) }
  } else {
    for command in items { @add_command(group, command, :nothing) }
  }
}

fn Rehearsal.add_command(edit self, group: CommandId, added: Value, given_name: Value) {
  command = @library_part(added)
  menu = @tool.commands[group].menu
  id: CommandId? = if command is :command(own) | :perhaps(:command(own)) { own } else { none }
  known = if given_name is :nothing {
    @tool.commands[id else return @note_gap(menu)].name
  } else {
    given_name.as_text()
  }

  name = known else return @note_gap(menu)

  may_keep_earlier = not @stretch().is_certain_given(@tool.commands[group].made_in)
    and @tool.menus.find(menu, name) is some(earlier)
    and earlier.value != command
  inner = if id is some(own) { @tool.commands[own].menu } else { @tool.menus.add_menu() }
  @tool.menus.add(menu, name, Entry {
    value: if may_keep_earlier { :perhaps(command) } else { command },
    menu: inner,
  })
}

fn Rehearsal.is_group(self, value: Value) -> Bool {
  not @tool.commands.is_empty()
    and @library_part(value) is :command(id) | :perhaps(:command(id))
    and @tool.commands[id].is_group
}

// This line may give commands to a group that was lost sight of, or whose making wasn't followed.
fn Rehearsal.note_stray_commands(edit self) {
  if @tool.commands.any(command => command.is_group) {
    if @tool.group_lost_at is not none { @note_gap(none) }
  } else if @tool.has_click {
    @lose_group()
  }
}

fn Rehearsal.lose_group(edit self) {
  if @tool.group_lost_at is none { @tool.group_lost_at = @here() }
}

// Called where a value's items may be changed, in case it's a group's dict of commands.
fn Rehearsal.note_new_commands(edit self, dict: Value) {
  match dict {
    :command_method(group, "commands") => @note_gap(@tool.commands[group].menu)
    :collection(id) => if @tool.collections[id].menu is some(menu) { @note_gap(menu) }
    :member("commands") => @note_stray_commands()
    else => {}
  }
}

fn Rehearsal.call_command(edit self, command: CommandId, method: Str, arguments: [Passed]) -> Value
    fails Stop {
  _ = @skip_call(untracked(arguments))
  match method {
    "command" | "group" =>
      return @decorate(CommandMaker { arguments, is_group: method == "group", owner: command })
    "add_command" => {
      unless_given: Value = if has_unpacked(arguments) { :unknown } else { :nothing }
      added = argument(arguments, 0, "cmd") else Value.unknown
      @add_command(command, added, argument(arguments, 1, "name") else unless_given)
    }
    "callback" => return @call(copy @tool.commands[command].body, arguments)
    "main" | "__call__" => @run_main(command, arguments)
    else => {}
  }

  :unknown
}

// The words that a group goes by. If they're the command line, `top` is the menu that read it.
type Invocation { words: List<Text>, top: MenuId?, commands_before: Int }

fn Rehearsal.run_main(edit self, command: CommandId, arguments: [Passed]) fails Stop {
  menu = @tool.commands[command].menu
  invocation = match @command_line(arguments) {
    some(words) => Invocation { words, top: menu, commands_before: @tool.commands.size }
    none => {
      written = @written_items(argument(arguments, 0, "args") else panic("it's written out"))
      words = (written else panic("it's written out")).map(word => word.as_text() else "")
      Invocation { words, top: none, commands_before: 0 }
    }
  }

  if invocation.top is not none {
    @tool.menus.offer(menu, invocation.words)
    @tool.menus.take_command_line()
  }

  exits = (keyword(arguments, "standalone_mode") else Value.truth(true)).is_true() == true
  @invoke(:command(command), invocation, 0) catch stop {
    (:raised(exception) | :dead_end(:raises(exception))) = stop else fail stop
    classes = @library_classes(exception.class)
    if exits and classes.any(path => path.starts_with("click.")) {
      fail Stop.raised(Exception { ..exception, class: :outside(system_exit) })
    }

    if not classes.has("click.exceptions.Exit") { fail stop }
  }

  if exits { fail @raised(:outside(system_exit)) }
}

// Runs the command that the first `depth` words have led to, and the subcommands that follow.
fn Rehearsal.invoke(edit self, chosen: Value, invocation: Invocation, depth: Int) fails Stop {
  if chosen is :perhaps(inner) {
    @maybe_do(rehearsal => rehearsal.invoke(inner, invocation, depth))
  }

  :command(id) = chosen else {
    _ = @skip_call([])
    return
  }

  command = copy @tool.commands[id]
  word = invocation.words.get(depth)
  if not command.is_group or (word is none and command.runs_alone != false) {
    is_sure = not command.is_group or command.runs_alone == true
    _ = @call(if is_sure { command.body } else { :perhaps(command.body) }, unknown_arguments())
    return
  }

  // click finds the subcommand before it runs the group's body, and refuses a line that has none.
  next = @tool.menus.find(command.menu, word else "") else {
    if invocation.top is none or (@tool.are_words_taken and depth == 0) { return }
    fail @raised(:outside(system_exit))
  }

  if invocation.top is not none { @tool.are_words_taken = true }
  _ = @call(command.body, unknown_arguments())

  // The body may have added to a group below. If new groups could too, the list might never end.
  if invocation.top is some(top) and id < invocation.commands_before {
    @tool.menus.offer(top, invocation.words)
  }

  @invoke(next.value, invocation, depth + 1)
}
