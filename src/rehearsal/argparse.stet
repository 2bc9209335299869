// argparse's parsers, which are only followed when each command line is rehearsed apart.
part of rehearsal

const parser_class = "argparse.ArgumentParser"

fn Rehearsal.new_parser(edit self, arguments: [Passed]) -> ParserId {
  @tool.parsers.push(Parser { menu: @tool.menus.add_menu(), made_in: @stretch() })
  @add_parents(@tool.parsers.size - 1, arguments)
  @tool.parsers.size - 1
}

fn Rehearsal.add_parents(edit self, parser: ParserId, arguments: [Passed]) {
  if has_unpacked(arguments) { @tool.parsers[parser].has_unpacked = true }
  if keyword(arguments, "add_help") is some(option) and option.is_true() != true {
    @tool.parsers[parser].has_help = false
  }

  given = keyword(arguments, "parents") else return
  for parent in @written_items(given) else [Value.unknown] {
    if @library_part(parent) is :parser(id) {
      @tool.parsers[parser].inherit(copy @tool.parsers[id])
    } else {
      @tool.parsers[parser].has_unnamed_options = true
    }
  }
}

// A method of an unknown value, such as an item of a list, which may be one of the parsers.
fn Rehearsal.stray_method(edit self, name: Str) -> Value? {
  if @tool.parsers.is_empty() or name is not "add_argument" | "add_parser" | "set_defaults" {
    return none
  }

  parser = @tool.stray_parser else @new_parser([])
  @tool.stray_parser = parser
  :parser_method(parser, name)
}

fn Rehearsal.call_parser(edit self, parser: ParserId, method: Str, arguments: [Passed]) -> Value
    fails Stop {
  _ = @skip_call([])
  match method {
    "__init__" => @add_parents(parser, arguments)
    "add_argument" => add_argument(edit @tool.parsers[parser], arguments)
    "add_argument_group" | "add_mutually_exclusive_group" => return :parser(parser)
    "add_parser" => return :parser(@add_parser(parser, arguments))
    "add_subparsers" => {
      for name in ["dest", "required"] {
        set_on_subparsers(edit @tool.parsers[parser], name, keyword(arguments, name) else :nothing)
      }

      if keyword(arguments, "parser_class") is not none {
        @tool.parsers[parser].has_own_class = true
      }

      @tool.may_have_subcommands = true
      return :subparsers(parser)
    }
    "error" | "exit" => fail @raised(:outside(system_exit))
    "parse_args" => return @parse(parser, arguments)
    "parse_known_args" => return @new_known_args(@parse(parser, arguments))
    "set_defaults" => for argument in arguments {
      // It isn't known which subcommand gets this handler.
      if parser == @tool.stray_parser and argument.value.has_code() { @note_gap(none) }

      if argument.passing is :by_name(name) {
        @tool.parsers[parser].set_default(name, argument.value, @stretch())
      } else {
        @tool.parsers[parser].set_unnamed_defaults()
      }
    }
    else => {}
  }

  :unknown
}

fn add_argument(edit parser: Parser, arguments: [Passed]) {
  names = values_of(arguments.filter(argument => argument.passing is :by_position))
  texts = names.filter_map(name => name.as_text())
  dest = match keyword(arguments, "dest") {
    some(given) => given.as_text()
    none => if texts.size == names.size { dest_of(texts) } else { none }
  }

  if dest is some(name) { parser.options.add(name) }
  if has_unpacked(arguments) { parser.has_unpacked = true }

  // An action of the project's own may set any attribute.
  if dest is none or keyword(arguments, "action") is some(:object(_)) {
    parser.has_unnamed_options = true
  }
}

// Each of these can be given to add_subparsers, or assigned to its result.
fn set_on_subparsers(edit parser: Parser, name: Str, value: Value) {
  earlier = parser.subparsers else Subparsers {}
  match name {
    "dest" if value is :text(dest) => parser.set_dest(dest)
    "required" => parser.subparsers = Subparsers { ..earlier, is_required: value.is_true() == true }
    else => {}
  }
}

fn Rehearsal.add_parser(edit self, outer: ParserId, arguments: [Passed]) -> ParserId {
  menu = @tool.parsers[outer].menu
  if outer == @tool.stray_parser {
    @note_gap(none)
    return @new_parser(arguments)
  }

  some(:text(name)) = argument(arguments, 0, "name") else {
    @note_gap(menu)
    return @new_parser(arguments)
  }

  // argparse refuses a name that it has, so this one is on the other side of a branch.
  if @tool.menus.find(menu, name)?.value is some(:parser(earlier)) { return earlier }

  parser = @new_parser(arguments)

  // That class's __init__ isn't followed, and may add options.
  if @tool.parsers[outer].has_own_class {
    @tool.parsers[parser].has_own_class = true
    @tool.parsers[parser].has_unnamed_options = true
  }

  @tool.menus.add(menu, name, Entry { value: :parser(parser), menu: @tool.parsers[parser].menu })
  parser
}

fn Rehearsal.parse(edit self, top: ParserId, arguments: [Passed]) -> Value fails Stop {
  words = @command_line(arguments) else {
    written = @written_items(argument(arguments, 0, "args") else panic("it's written out"))
    if @tool.parsers[top].has_help and written is some([:text("-h" | "--help"), ..]) {
      fail @raised(:outside(system_exit))
    }

    return :unknown
  }

  @tool.menus.offer(@tool.parsers[top].menu, words)

  var chosen: List<Parser> = [@tool.parsers[top]]
  while chosen[chosen.size - 1].subparsers is some(subparsers) {
    word = words.get(chosen.size - 1) else {
      if subparsers.is_required { fail @raised(:outside(system_exit)) }
      break
    }

    some(:parser(next)) = @tool.menus.find(chosen[chosen.size - 1].menu, word)?.value else {
      // If another parser has taken the words, this one reads what's left, which isn't known.
      if @tool.are_words_taken { return :unknown }
      fail @raised(:outside(system_exit))
    }

    chosen.push(@tool.parsers[next])
  }

  if chosen.size > words.size and not words.is_empty() { @tool.are_words_taken = true }
  @add_namespace(chosen, words, argument(arguments, 1, "namespace") else :nothing)
}

// `earlier` is the namespace that the parser was given to fill, or None.
fn Rehearsal.add_namespace(
  edit self,
  take chosen: List<Parser>,
  words: [Text],
  earlier: Value,
) -> Value {
  // What that has already hides the outermost parser's defaults.
  if earlier is not :nothing {
    chosen[0].defaults.clear()
    chosen[0].has_unnamed_defaults = true
  }

  if earlier is :namespace(filled) {
    @tool.namespaces[filled] = Namespace { values: Map(), made_in: :sure }
  }

  stray = @tool.stray_parser.map(parser => @tool.parsers[parser]) else Parser { menu: 0 }
  var namespace = Namespace.of(chosen, words, stray, @stretch())

  // Only what belongs to other subcommands is known to be absent.
  for other in @tool.parsers {
    for name, _ in other.defaults {
      if not stray.may_set(name) and not chosen.any(parser => parser.may_set(name)) {
        namespace.absent.add(name)
      }
    }
  }

  for _, value in namespace.values { @add_choice(value) }

  // Any of these may stand in for the choice, as in `args.command or "status"`.
  for parser in chosen {
    for name in @tool.menus.names(parser.menu) { @add_choice(:text(name)) }
  }

  @tool.namespaces.push(namespace)
  :namespace(@tool.namespaces.size - 1)
}

fn Rehearsal.namespace_attribute(edit self, namespace: NamespaceId, name: Str) -> Value fails Stop {
  if name == "__dict__" { return :namespace_dict(namespace) }
  if @tool.namespaces[namespace].absent.has(name) { fail no_handler("builtins.AttributeError") }
  copy (@tool.namespaces[namespace].values.get(name) else return @unknown_member(name))
}

// An attribute of what may be this result, or may be another.
fn Rehearsal.possible_attribute(edit self, namespace: NamespaceId, name: Str) -> Value {
  unknown = @unknown_member(name)
  :perhaps(@tool.namespaces[namespace].values.get(name) else return unknown)
}

// What parse_known_args returns, which is its result and the words that it didn't know.
fn Rehearsal.new_known_args(edit self, take result: Value) -> Value {
  @new_collection(:tuple, [result, :unknown])
}

// The result that's in this tuple, if it's one such as parse_known_args returns.
fn Rehearsal.known_args(self, pair: Value) -> NamespaceId? {
  [:namespace(namespace) | :perhaps(:namespace(namespace)), _] =
    try @tuple_items(pair) else return none
  namespace
}
