// All that --commands adds to a rehearsal's state, which is what it knows of the script as a tool
// with subcommands. Only the functions here and in commands.stet ask whether that option was given,
// so the rest of the rehearsal calls them either way.
part of rehearsal

type Tool {
  // It's set by --commands. Without it no parser, command or collection is ever made.
  is_followed: Bool,

  // The command line.
  words: List<Text>,              // The subcommands that are chosen.
  are_words_taken: Bool = false,  // They have named subcommands of a parser or a group.
  menus: Menus = Menus.new(),
  may_have_subcommands: Bool = false,   // A place for them has been made.
  subcommand_names: Set<Text> = Set(),  // Those of each file that has been started.

  // argparse.
  parsers: List<Parser> = [],
  stray_parser: ParserId? = none,  // It stands for any that the rehearsal has lost sight of.
  namespaces: List<Namespace> = [],

  // click.
  has_click: Bool = false,  // It has been imported.
  commands: List<Command> = [],
  command_makers: List<CommandMaker> = [],
  group_lost_at: Place? = none,  // Where a group was first put where it may not be followed.

  // What those and the choice are followed through.
  choices: Set<Value> = Set(),  // The values that count as the choice of a subcommand.
  collections: List<Collection> = [],
  late_changes: Set<Text> = Set(),  // Those of each file that has been started.
  library_parts: Map<InstanceId, Value> = Map(),
  instance_attributes: Map<(InstanceId, Text), Assignment> = Map(),
}

fn Tool.new(launch: Launch) -> Tool {
  Tool { is_followed: launch.words is not none, words: launch.words else [] }
}

fn Tool.is_subcommand(self, name: Str) -> Bool { @words.has(name) or @subcommand_names.has(name) }

fn Tool.start_file(edit self, code: Source) {
  if not @is_followed { return }

  @late_changes.add_all(code.late_changes)
  @subcommand_names.add_all(code.subcommand_names)
}

// Returns none if collections aren't followed.
fn Tool.add_collection(edit self, take collection: Collection) -> Value? {
  if not @is_followed { return none }

  @collections.push(collection)
  :collection(@collections.size - 1)
}

// With an instance that may be one of several, the attribute becomes unknown for all that have it.
fn Tool.set_instance_attribute(edit self, receiver: Receiver, name: Str, latest: Assignment) {
  if not @is_followed { return }

  :instance(_, some(instance)) = receiver else {
    for key, edit earlier in @instance_attributes {
      if key.1 == name { earlier.value = :unknown }
    }

    return
  }

  edit attribute = @instance_attributes.get_or_insert((instance, name), latest)
  if latest.made_in.runs_whenever(attribute.made_in) {
    attribute = latest
  } else {
    attribute.value = latest.value.either(attribute.value)
  }
}

// What's known of a library's function, which is more if commands are followed.
fn Tool.behavior_of(self, path: Str) -> Behavior {
  if @is_followed { behavior_for_commands(path) } else { behavior_of(path) }
}

// A text's `join` is known to leave the list that it's given as it is.
fn Tool.text_method(self, name: Str) -> Value? {
  if @is_followed and name == "join" { :outside("builtins.str.join") } else { none }
}

// Of the names that an `import *` of this library gives, those that are followed.
fn Tool.starred_names(self, library: Str) -> List<Text> {
  if not @is_followed { return [] }

  match library {
    "argparse" => ["ArgumentParser"]
    "click" => ClickName.all.filter(name => name.is_exported).map(name => copy name.spelling)
    else => []
  }
}
