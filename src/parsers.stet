// What argparse's parsers have been told, and the result that they give for a command line.
import ./menus { MenuId }
import ./names { Value }

pub data Parser {
  menu: MenuId,
  made_in_doubt: Int? = none,
  subparsers: Subparsers? = none,
  defaults: Map<Text, Default> = Map(),
  options: Set<Text> = Set(),  // The dest of each option and other argument.
  has_unnamed_options: Bool = false,
}

pub data Subparsers { dest: Text? = none, is_required: Bool = false }

// It's surely set for the code that's in this doubt, or for any if that's none.
pub data Default { value: Value, doubt: Int? }

// The attributes of a result. Nothing is known of one that isn't listed.
pub data Namespace { values: Map<Text, Value>, made_in_doubt: Int? }

pub fn Parser.set_default(edit self, name: Str, take value: Value, doubt: Int?) {
  @defaults[name] = Default { value, doubt: if doubt == @made_in_doubt { none } else { doubt } }
}

// As in argparse, this hides a default that was set before it.
pub fn Parser.set_dest(edit self, dest: Str) {
  @subparsers = Subparsers { ..(@subparsers else Subparsers {}), dest }
  @defaults[dest] = Default { value: :nothing, doubt: none }
}

// `chosen` begins with the parser that reads the command line, and each word leads to the next.
// What `stray` has been told may have been told to any of them.
pub fn Namespace.of(chosen: [Parser], words: [Text], stray: Parser, doubt: Int?) -> Namespace {
  may_hide_literals = stray.has_unnamed_options or chosen.any(parser => parser.has_unnamed_options)
  var values = Map<Text, Value>()
  for at, parser in chosen {
    dest = parser.subparsers?.dest
    for name, default in parser.defaults {
      value = if may_hide_literals and dest != name {
        default.value.unless_literal()
      } else {
        default.value
      }

      is_sure = (default.doubt is none or default.doubt == doubt) and not stray.defaults.has(name)
      values[name] = if is_sure { value } else { :perhaps(value) }
    }

    if dest is some(name) and words.get(at) is some(word) { values[name] = :text(word) }
  }

  values.retain(
    (name, _) => not stray.options.has(name) and not chosen.any(parser => parser.options.has(name))
  )
  Namespace { values, made_in_doubt: doubt }
}

// The attribute that `add_argument` fills if it's given these names, and no dest.
pub fn dest_of(names: [Text]) -> Text? {
  name = names.first_where(flag => flag.starts_with("--")) else try names.first()
  if name.starts_with("-") { name[name.bytes.skip(0, "-")..].replace("-", "_") } else { name }
}

expect dest_of(["-n", "--dry-run", "--test"]) == "dry_run"
expect dest_of(["-n", "-t"]) == "n"
expect dest_of(["in-file"]) == "in-file"
