// What argparse's and click's subcommands have in common.
part of rehearsal

// This line may add subcommands that can't be listed.
fn Rehearsal.note_gap(edit self, menu: MenuId?) {
  @menus.add_gap(menu, @here())
  @note(:unlisted_subcommands)
}

// Called for a value that's given to code that isn't followed, and which may add to it.
fn Rehearsal.let_go(edit self, value: Value) {
  match value {
    :parser(parser) => @parsers[parser].has_unnamed_options = true
    :subparsers(parser) => @note_gap(@parsers[parser].menu)
    :collection(id) => @collections[id].let_go()
    else => {}
  }
}
