// All that --commands adds to a rehearsal's state, which is what it knows of the script as a tool
// with subcommands.
part of rehearsal

type Tool {
  // It's set by --commands. Without it no parser, command or collection is ever made.
  is_followed: Bool,

  // The command line.
  words: List<Text>,              // The subcommands that are chosen.
  are_words_taken: Bool = false,  // They have named subcommands of a parser or a group.
  menus: Menus = Menus.new(),
  may_have_subcommands: Bool = false,   // A place for them has been made.
  subcommand_names: Set<Text> = Set(),  // Those of each file that has been started.

  // argparse.
  parsers: List<Parser> = [],
  stray_parser: ParserId? = none,  // It stands for any that the rehearsal has lost sight of.
  namespaces: List<Namespace> = [],

  // click.
  has_click: Bool = false,  // It has been imported.
  commands: List<Command> = [],
  command_makers: List<CommandMaker> = [],
  group_lost_at: Place? = none,  // Where a group was first put where it may not be followed.

  // What those and the choice are followed through.
  choices: Set<Value> = Set(),  // The values that count as the choice of a subcommand.
  collections: List<Collection> = [],
  late_changes: Set<Text> = Set(),  // Those of each file that has been started.
  library_parts: Map<InstanceId, Value> = Map(),
  instance_attributes: Map<(InstanceId, Text), Assignment> = Map(),
}

fn Tool.new(launch: Launch) -> Tool {
  Tool { is_followed: launch.words is not none, words: launch.words else [] }
}

fn Tool.is_subcommand(self, name: Str) -> Bool { @words.has(name) or @subcommand_names.has(name) }
