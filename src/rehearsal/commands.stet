// What argparse's and click's subcommands have in common.
part of rehearsal

// The words that a parser or a command reads, or none if it's given a list that's written out.
fn Rehearsal.command_line(self, arguments: [Passed]) -> List<Text>? {
  if argument(arguments, 0, "args") is some(given) and @written_items(given) is not none {
    return none
  }

  @words
}

// This line may add subcommands that can't be listed.
fn Rehearsal.note_gap(edit self, menu: MenuId?) {
  @menus.add_gap(menu, @here())
  @note(:unlisted_subcommands)
}

// Called for a value that's given to code that isn't followed, and which may add to it.
fn Rehearsal.let_go(edit self, value: Value) {
  match value {
    :parser(parser) => @parsers[parser].has_unnamed_options = true
    :subparsers(parser) => @note_gap(@parsers[parser].menu)
    :namespace(namespace) | :namespace_dict(namespace) => @namespaces[namespace].absent.clear()
    :command(command) if @commands[command].is_group => @note_gap(@commands[command].menu)
    :collection(id) => {
      @collections[id].let_go()
      @release_handlers(id)
    }
    else => {}
  }
}

// An instance of the project's own kind of parser or group acts through one of the library's.
fn Rehearsal.add_library_part(
  edit self,
  instance: InstanceId,
  class: ClassId,
  arguments: [Passed],
) {
  has_own_init = @find_member(class, "__init__") is some(:function(_))
  given = if has_own_init {
    arguments.filter(argument => argument.passing is :by_name(_))
  } else {
    copy arguments
  }

  if @classes[class].library_bases.has(parser_class) {
    parser = @new_parser(given)
    @parsers[parser].has_own_class = true
    @library_parts[instance] = :parser(parser)
  } else if @classes[class].library_bases.any(path => is_group_class(path)) {
    maker = CommandMaker { arguments: given, is_group: true, owner: none }
    group = @new_command(maker, keyword(given, "callback") else Value.nothing)
    @note_gap(@commands[group].menu)
    @library_parts[instance] = :command(group)
  }
}

fn Rehearsal.library_part(self, value: Value) -> Value {
  :object(:instance(_, some(instance))) = value else return value
  copy (@library_parts.get(instance) else value)
}

fn Rehearsal.keep(edit self, receiver: Receiver, name: Str, value: Value) {
  :instance(_, some(instance)) = receiver else {
    for key, edit earlier in @kept {
      if key.1 == name { earlier.value = :unknown }
    }

    return
  }

  doubt = @doubt?.number
  edit kept = @kept.get_or_insert((instance, name), DoubtfulValue { value, doubt })
  if doubt is none or kept.doubt == doubt {
    kept = DoubtfulValue { value, doubt }
  } else {
    kept.value = value.either(kept.value)
  }
}

// Instances have no state here, apart from the parsers, results and the like that they're given.
fn Rehearsal.kept_value(self, instance: InstanceId, name: Str) -> Value? {
  kept = try @kept.get((instance, name))
  if @library_part(kept.value).is_tracked() { kept.value } else { none }
}
