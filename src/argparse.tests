import ./samples { commands_of, verdict_of }

// Code that follows this begins on line 7.
const start = """
  import argparse, os, sys
  def breaks(*_): import jobs
  def works(*_): import alerts
  top = argparse.ArgumentParser()
  sub = top.add_subparsers(dest='command')
  a = sub.add_parser('a'); b = sub.add_parser(name='b', aliases=['c'])

  """

const dispatch = "\nargs = top.parse_args()\nargs.func(args)"

test "each command line starts afresh, and runs just its own handler" {
  script = start + "a.set_defaults(func=works); b.set_defaults(func=breaks)" + dispatch
  expect commands_of(script) == "ok, a: ok, b: cycle"
  expect verdict_of("## main.py\n" + script.replace("import jobs", "missing")) == "ok"
}

test "the innermost chosen parser's default wins, whenever it was set" {
  inner = "a.add_subparsers().add_parser('x').set_defaults(func=breaks)\n"
  expect commands_of(
    start + inner + "a.set_defaults(func=works); top.set_defaults(func=breaks)" + dispatch
  ) == "cycle, a: ok, a x: cycle, b: cycle"
}

test "a dest holds the chosen name or None" {
  parse = start + "args = top.parse_args({each("", "None", "sys.argv[1:]")})\n"
  expect commands_of(parse + "if args.command == 'a': breaks()") == "ok, a: cycle, b: ok"
  expect commands_of(parse + "if args.command != 'a': breaks()") == "cycle, a: ok, b: cycle"
  expect commands_of(parse + "if {each("args.command is None", "not args.command")}: breaks()")
    == "cycle, a: ok, b: ok"
}

test "a dest that's used twice holds the inner choice, as in Python" {
  inner = "a.add_subparsers(dest='command').add_parser('x')\n"
  expect commands_of(start + inner + "if not top.parse_args().command: breaks()")
    == "cycle, a: cycle, a x: ok, b: ok"
}

test "a missing subcommand that's required is an exit, and so is the parser's error" {
  expect commands_of(start + "sub.required = True\ntop.parse_args()\nbreaks()")
    == "ok, a: cycle, b: cycle"
  expect commands_of(
    start + "a.add_subparsers(required=True).add_parser('x')\ntop.parse_args()\nbreaks()"
  ) == "cycle, a: ok, a x: cycle, b: cycle"
  expect commands_of(
    start + "if not top.parse_args().command: top.{each("error", "exit")}('')\nbreaks()"
  ) == "ok, a: cycle, b: cycle"
}

test "an option is unknown, whatever its default" {
  owner = each("top", "a", "a.add_argument_group('').add_mutually_exclusive_group()")
  names = each("'-f', '--full-run'", "'full_run'", "'-x', dest='full_run'", "input()")
  code = "{owner}.add_argument({names})\na.set_defaults(full_run=False)\nb.set_defaults(full_run=False)\n"
  use = "args = top.parse_args()\nif args.command and args.full_run: breaks()"
  expect commands_of(start + code + use)
    == "ok, a: may, b: {if owner == "top" { "may" } else { "ok" }}"
}

test "a subcommand that only may be added is there when it's chosen, unlike a default" {
  expect commands_of(start + "if input(): sub.add_parser('x').set_defaults(func=breaks)" + dispatch)
    == "ok, a: ok, b: ok, x: cycle"
  expect commands_of(start + "if input(): a.set_defaults(func=breaks)" + dispatch)
    == "ok, a: may, b: ok"
}

test "the result can be changed" {
  change = "args = top.parse_args()\nif TEST: args.command = 'a'\nif args.command == 'a': breaks()"
  expect commands_of(start + change.replace("TEST", "not args.command")) == "cycle, a: cycle, b: ok"
  expect commands_of(start + change.replace("TEST", "input()")) == "may, a: cycle, b: may"
}

test "only a parser that reads the command line has its subcommands rehearsed" {
  expect commands_of(start) == "ok"
  expect commands_of(start + "breaks()\ntop.parse_args()") == "cycle"
  expect commands_of(start + "argparse.ArgumentParser().parse_args()") == "ok"
}

test "a second parser doesn't end a command that the first has chosen" {
  second = "top.parse_args()\nother = argparse.ArgumentParser()\nother.add_subparsers()\nother.parse_args()\n"
  expect commands_of(start + second + "breaks()") == "cycle, a: cycle, b: cycle"
}

test "other orders of loading keep the command line" {
  expect commands_of(
    start + "if top.parse_args().command == 'a':\n  if input(): works()\n  breaks()"
  ) == "ok, a: may, b: ok"
}

test "subcommands that can't be listed are noted, and the others are rehearsed" {
  code = each(
    "sub.add_parser(input())",
    "for name in os.listdir(): sub.add_parser(name)",
    "a.add_subparsers().add_parser(*sys.argv)",
    "import plugin; plugin.register(sub)",
    "a._subparsers._group_actions[0].add_parser('x')",
  )
  expect commands_of(start + code + "\nb.set_defaults(func=breaks)" + dispatch)
    == "ok (unlisted at 7), a: ok, b: cycle"
}

test "a recursive call that's given the subparsers is noted" {
  code =
    "def add(sub, depth):\n  if depth: add(sub.add_parser('x').add_subparsers(), 0)\nadd(sub, 1)"
  expect commands_of(start + code + dispatch) == "ok (unlisted at 8), a: ok, b: ok, x: ok"
}

test "nothing is noted of a parser that doesn't read the command line" {
  expect commands_of(start + "sub.add_parser(input())") == "ok"
  other = "argparse.ArgumentParser().add_subparsers().add_parser(input()); print(sub)"
  expect commands_of(start + other + dispatch) == "ok, a: ok, b: ok"
}

test "a default isn't relied on if code that isn't followed may have overridden it" {
  code = each(
    "import plugin; plugin.add_options(a)",
    "sub.choices['a'].add_argument('--full')",
    "sub.choices['a'].set_defaults(full=False)",
  )
  use = "\nargs = top.parse_args()\nif args.command == 'a' and args.full: breaks()"
  expect commands_of(start + "a.set_defaults(full=True)" + use) == "ok, a: cycle, b: ok"
  expect commands_of(start + "a.set_defaults(full=True)\n" + code + use) == "ok, a: may, b: ok"
}

test "a parser has its parents' options and defaults" {
  parent = """
    common = argparse.ArgumentParser(add_help=False)
    common.add_argument('--full'); common.set_defaults(func=breaks)
    sub.add_parser('x', parents=[common]).set_defaults(full=False)
    """
  expect commands_of(start + parent + dispatch) == "ok, a: ok, b: ok, x: cycle"
  expect commands_of(start + parent + "\nif top.parse_args().full: breaks()")
    == "ok, a: ok, b: ok, x: may"
}

test "a parser that's inside itself isn't listed without end" {
  expect commands_of(start + "sub.add_parser('x', parents=[top])" + dispatch)
    == "ok, a: ok, b: ok, x: ok"
}

test "a list that's written out isn't the command line" {
  given = each("[]", "['a']", "args=('b', input())")
  expect commands_of(start + "if top.parse_args({given}).command == 'a': breaks()") == "may"
}

test "a parser with no subcommands can read the command line first" {
  first = "_, rest = argparse.ArgumentParser().parse_known_args()\n"
  expect commands_of(start + first + "if top.parse_args(rest).command == 'a': breaks()")
    == "ok, a: cycle, b: ok"
}

test "another subcommand's default is absent" {
  parse = start + "a.set_defaults(func=breaks)\nargs = top.parse_args()\n"
  guarded = each(
    "if hasattr(args, 'func'): args.func(args)",
    "func = getattr(args, 'func', None)\nif func is not None: func(**vars(args))",
    "getattr(args, 'func', works)()",
    "args.func\nbreaks()",
  )
  expect commands_of(parse + guarded) == "ok, a: cycle, b: ok"
  expect commands_of(parse + "try: args.func\nexcept AttributeError: breaks()")
    == "cycle, a: ok, b: cycle"
  expect commands_of(parse + "import plugin; plugin.fill(args)\nargs.func\nbreaks()")
    == "cycle, a: cycle, b: cycle"
}

test "the choice isn't relied on once any attribute may have been set" {
  use = "\nif args.command == 'a': breaks()"
  parse = start + "args = top.parse_args()\n"
  change = each(
    "setattr(args, input(), 1)",
    "vars(args).update(os.environ)",
    "args.__dict__['command'] = 'b'",
  )
  expect commands_of(parse + change + use) == "may, a: may, b: may"
  expect commands_of(parse + "print(args, vars(args), vars(args).items())" + use)
    == "ok, a: cycle, b: ok"
}

test "an outer default only may be used if something that isn't known may hide it" {
  outer = start + "top.set_defaults(func=breaks); b.set_defaults(func=breaks)\n"
  expect commands_of(outer + "a.set_defaults(**os.environ)" + dispatch) == "cycle, a: may, b: cycle"
  expect commands_of(outer + "top.set_defaults(**os.environ)" + dispatch) == "may, a: may, b: cycle"
  expect commands_of(outer + "top.parse_args(namespace=os).func()") == "ok, a: ok, b: cycle"
}

test "no attribute is taken to be absent from a parser that may have an unseen parent" {
  code =
    "a.set_defaults(level=1); sub.add_parser('x', **os.environ)\ntop.parse_args().level\nbreaks()"
  expect commands_of(start + code) == "ok, a: cycle, b: ok, x: cycle"
}

test "a parser, its result and a dict of handlers can be kept in an object" {
  code = """
    class Tool:
      def __init__(self):
        self.args = None
        self.parser = argparse.ArgumentParser()
        self.sub = self.parser.add_subparsers(dest='command')
        self.handlers = \{'x': self.x}
      def x(self): breaks()
      def run(self):
        self.args = self.parser.parse_args()
        CHANGE
        self.handlers[self.args.command]()
    tool = Tool(); other = Tool()
    tool.sub.add_parser('x'); other.sub.add_parser('y')
    tool.run()
    """
  expect commands_of(start + code.replace("CHANGE", "pass")) == "ok, x: cycle"
  expect commands_of(
    start + code.replace("CHANGE", "pass").replace("tool = ", "if input(): exit()\nelse: tool = ")
  ) == "ok, x: cycle"

  change = each(
    "self.handlers = None",
    "self.handlers.clear()",
    "if input(): self.handlers = \{'x': works}",
  )
  expect commands_of(start + code.replace("CHANGE", change)) == "ok, x: ok"
}

test "a subclass of the parser is followed" {
  body = each(
    "pass",
    "def __init__(self): super().__init__(prog='x')",
    "def parse_args(self, *args): return super().parse_args(*args)",
  )
  code = "class Own(argparse.ArgumentParser):\n  {body}\ntop = Own()\n"
  expect commands_of(
    start + code + "top.add_subparsers().add_parser('x').set_defaults(func=breaks)" + dispatch
  ) == "ok, x: cycle"
}

test "a list that may have been filled is the command line" {
  fill = each(
    "argv.extend(sys.argv[1:])",
    "argv += sys.argv[1:]",
    "argv[:] = sys.argv[1:]",
    "os.fill(argv)",
  )
  use = "\nif top.parse_args(argv).command == 'a': breaks()"
  expect commands_of(start + "argv = []; {fill}" + use) == "ok, a: cycle, b: ok"
  expect commands_of(start + "argv = []" + use) == "may"
}

test "asking for help is an exit, and the result of any other list may be used" {
  reading = each(
    "args = top.parse_args() if input() else top.parse_args(LIST)",
    "args, _ = top.parse_known_args(LIST) if input() else top.parse_known_args()",
    "if input(): args = top.parse_args()\nelse: args = top.parse_args(LIST)",
  )
  code = start + "a.set_defaults(func=breaks)\n{reading}\nargs.func(args)"
  expect commands_of(code.replace("LIST", "['-h']")) == "ok, a: cycle, b: ok"
  expect commands_of(code.replace("LIST", "['b']")) == "ok, a: may, b: ok"
  expect commands_of(code.replace("LIST", "['-h']").replace("Parser()", "Parser(add_help=False)"))
    == "ok, a: may, b: ok"
}

test "argparse can be imported by a star, or beside a library that stands in for it" {
  importing = each(
    "from argparse import *",
    "try: from other import ArgumentParser\nexcept ImportError: from argparse import ArgumentParser",
    "try: from argparse import ArgumentParser\nexcept ImportError: ArgumentParser = None",
  )
  code = "{importing}\n" + start.replace("argparse.", "") + "a.set_defaults(func=breaks)"
  expect commands_of(code + dispatch) == "ok, a: cycle, b: ok"
}

test "a parser and its result are followed through a class's attribute and a wrapper's arguments" {
  code = """
    def logged(f): return lambda *args, **kwargs: f(*args, **kwargs)
    class Tool:
      @classmethod
      def build(cls): cls.parser = top
    Tool.build()
    logged(lambda _, parser: parser.set_defaults(func=breaks))(1, a)
    args = logged(logged(lambda parser: parser.parse_args()))(PASSED)
    logged(lambda args: args.func())(args)
    """
  expect commands_of(start + code.replace("PASSED", each("Tool.parser", "parser=Tool().parser")))
    == "ok, a: cycle, b: ok"
}

test "a parser that's lost sight of is noted if it may read a subcommand" {
  lost = "tops = \{}; tops[1] = top\n"
  expect commands_of(start + lost + "tops[1].parse_args()") == "ok (unlisted at 8)"
  expect commands_of(start + lost + "tops[1].parse_args(['a'])") == "ok"
  expect commands_of(start + lost + "tops[1].parse_known_args()" + dispatch) == "ok, a: ok, b: ok"
  expect commands_of("import argparse\n[argparse.ArgumentParser()].pop().parse_args()") == "ok"
}
