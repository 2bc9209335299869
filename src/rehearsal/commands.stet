// What argparse's and click's subcommands have in common.
part of rehearsal

// The words that a parser or a command reads, or none if it's given a list that's written out.
fn Rehearsal.command_line(self, arguments: [Passed]) -> List<Text>? {
  if argument(arguments, 0, "args") is some(given) and @written_items(given) is not none {
    return none
  }

  @words
}

// This line may add subcommands that can't be listed.
fn Rehearsal.note_gap(edit self, menu: MenuId?) {
  @menus.add_gap(menu, @here())
  @note(:unlisted_subcommands)
}

// Called for a value that's given to code that isn't followed, and which may add to it.
fn Rehearsal.let_go(edit self, value: Value) {
  match value {
    :parser(parser) => @parsers[parser].has_unnamed_options = true
    :subparsers(parser) => @note_gap(@parsers[parser].menu)
    :namespace(namespace) | :namespace_dict(namespace) => @namespaces[namespace].absent.clear()
    :command(command) if @commands[command].is_group => @note_gap(@commands[command].menu)
    :collection(id) => @collections[id].let_go()
    else => {}
  }
}
