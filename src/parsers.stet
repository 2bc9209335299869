// What argparse's parsers have been told, and the result that they give for a command line.
import ./menus { MenuId }
import ./names { Value }
import ./stretches { Assignment, Stretch }

pub data Parser {
  menu: MenuId,
  made_in: Stretch = :sure,
  subparsers: Subparsers? = none,
  defaults: Map<Text, Assignment> = Map(),
  options: Set<Text> = Set(),  // The dest of each option and other argument.
  has_help: Bool = true,
  has_unnamed_options: Bool = false,
  has_unnamed_defaults: Bool = false,
  has_own_class: Bool = false,  // Its subcommands' parsers are of a class of the project's.
  has_unpacked: Bool = false,   // A parent or a dest may have been among unpacked arguments.
}

pub data Subparsers { dest: Text? = none, is_required: Bool = false }

// The attributes of a result. Nothing is known of one that's in neither collection.
pub data Namespace { values: Map<Text, Value>, absent: Set<Text> = Set(), made_in: Stretch }

pub fn Parser.inherit(edit self, parent: Parser) {
  for name, default in parent.defaults { @defaults[name] = default }
  @options.add_all(parent.options)
  @has_unnamed_options = @has_unnamed_options or parent.has_unnamed_options
  @has_unnamed_defaults = @has_unnamed_defaults or parent.has_unnamed_defaults
  @has_unpacked = @has_unpacked or parent.has_unpacked
  if parent.subparsers is not none { (@menu, @subparsers) = (parent.menu, parent.subparsers) }
}

pub fn Parser.may_set(self, name: Str) -> Bool {
  @has_unnamed_options
    or @has_unnamed_defaults
    or @has_unpacked
    or @options.has(name)
    or @defaults.has(name)
}

// Any of its defaults may have been replaced, apart from its dest's.
pub fn Parser.set_unnamed_defaults(edit self) {
  @has_unnamed_defaults = true
  for name, edit default in @defaults {
    if @subparsers?.dest != name { default.value = :perhaps(default.value) }
  }
}

pub fn Parser.set_default(edit self, name: Str, take value: Value, now: Stretch) {
  @defaults[name] = Assignment { value, made_in: now.given(@made_in) }
}

// As in argparse, this hides a default that was set before it.
pub fn Parser.set_dest(edit self, dest: Str) {
  @subparsers = Subparsers { ..(@subparsers else Subparsers {}), dest }
  @defaults[dest] = Assignment { value: :nothing, made_in: :sure }
}

// `chosen` begins with the parser that reads the command line, and each word leads to the next.
// What `stray` has been told may have been told to any of them.
pub fn Namespace.of(chosen: [Parser], words: [Text], stray: Parser, now: Stretch) -> Namespace {
  // No default can stand in for an option that any of these parsers has.
  claim every parser in chosen {
    every name: Text {
      if parser.options.has(name) { not result.values.has(name) }
    }
  }

  may_hide_literals = stray.has_unnamed_options or chosen.any(parser => parser.has_unnamed_options)
  var values = Map<Text, Value>()
  for at, parser in chosen {
    if parser.has_unnamed_defaults {
      for name, edit value in values {
        if not chosen.any(outer => outer.subparsers?.dest == name) { value = :perhaps(value) }
      }
    }

    dest = parser.subparsers?.dest
    for name, default in parser.defaults {
      value = if may_hide_literals and dest != name {
        default.value.unless_literal()
      } else {
        default.value
      }

      is_sure = default.made_in.runs_whenever(now) and not stray.defaults.has(name)
      values[name] = if is_sure { value } else { :perhaps(value) }
    }

    if dest is some(name) and words.get(at) is some(word) { values[name] = :text(word) }
  }

  values.retain(
    (name, _) => not stray.options.has(name) and not chosen.any(parser => parser.options.has(name))
  )
  Namespace { values, made_in: now }
}

pub fn Namespace.set(edit self, name: Str, value: Value, now: Stretch) {
  @absent.swap_remove(name)
  @values[name] = if now.is_certain_given(@made_in) {
    value
  } else {
    value.either(@values.get(name) else Value.unknown)
  }
}

// Any attribute may have been set. As with a module's names, that only drops the literals.
pub fn Namespace.open(edit self) {
  @absent.clear()
  @values.retain((_, value) => not value.is_literal())
}

// Returns none if only a real run could tell.
pub fn Namespace.has(self, name: Str) -> Bool? {
  if @absent.has(name) { return false }
  value = try @values.get(name)
  if value.is_unknown() or value is :perhaps(_) { none } else { true }
}

// The attribute that `add_argument` fills if it's given these names, and no dest.
pub fn dest_of(names: [Text]) -> Text? {
  name = names.first_where(flag => flag.starts_with("--")) else try names.first()
  if name.starts_with("-") { name[name.bytes.skip(0, "-")..].replace("-", "_") } else { name }
}

expect dest_of(["-n", "--dry-run", "--test"]) == "dry_run"
expect dest_of(["-n", "-t"]) == "n"
expect dest_of(["in-file"]) == "in-file"
