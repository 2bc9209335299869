import ./samples { commands_of }

const start = """
  import argparse, importlib, os, sys
  def breaks(*_): import jobs
  def works(*_): import alerts
  top = argparse.ArgumentParser()
  sub = top.add_subparsers(dest='command')
  for name in ['alerts', 'jobs']: sub.add_parser(name)

  """

// The code runs once `command` holds the choice, and `before` runs before that.
fn choosing(code: Str, before: Str = "") -> Text {
  commands_of("{start}{before}\nargs = top.parse_args()\ncommand = args.command\n{code}")
}

const only_jobs = "ok, alerts: ok, jobs: cycle"

test "a module's name can be joined from the choice" {
  name = each("'' + command", "f'\{command}'", "f'\{\"\"}' + '' + args.command")
  expect choosing("if command: importlib.import_module({name})") == only_jobs
  expect choosing("if command: importlib.import_module(f'\{command!r}')")
    == "ok, alerts: ok, jobs: ok"
}

test "a script with no subcommands has nothing more joined than without --commands" {
  expect commands_of("import importlib\nimportlib.import_module('jo' + 'bs')") == "ok"
}

test "`in` is decided for the choice" {
  names = each("('jobs', 'x')", "['jobs']", "\{'jobs'}", "\{'jobs': 1}", "(JOBS,)")
  before = "JOBS = 'jobs'\nNAMES = {names}"
  expect choosing("if command in {each(names[..], "NAMES")}: breaks()", before) == only_jobs
  expect choosing("if command not in NAMES: breaks()", before) == "cycle, alerts: cycle, jobs: ok"
}

test "`in` is left open by an unknown item, and for what isn't the choice" {
  expect choosing("if command in ('jobs', input()): breaks()") == "may, alerts: may, jobs: cycle"
  expect choosing("if {each("'x'", "sys.argv[1]")} in ('x', 'jobs'): breaks()")
    == "may, alerts: may, jobs: may"
}

test "a tuple with the choice in it can be compared" {
  expect choosing(
    "if (command, 1) {each("== ('jobs', 1)", "in [('jobs', 1), ('alerts', 2)]")}: breaks()"
  ) == only_jobs
}

const handlers = "H = \{'alerts': works, 'jobs': breaks}\n"

test "a dict of handlers is followed by subscript or get" {
  code = each(
    "H[command](args)",
    "H.get(command, works)(args)",
    "handler = H.get(command)\nif handler is not None: handler(args)",
    "H[command or 'alerts']()",
    "dict(alerts=works, jobs=breaks)[command]()",
    "\{'jobs': works, 'jobs': lambda: breaks()}[command]()",
    "\{'jobs': \{'run': [breaks]}}[command]['run'][0]()",
    "importlib.import_module(\{'jobs': 'jobs'}.get(command, 'alerts'))",
    "if H.get(command) == breaks: breaks()",
  )
  expect choosing(code, handlers) == only_jobs
}

test "a dict that lacks the choice raises an error, which is no failure" {
  expect choosing("H[command]\nbreaks()", handlers) == "ok, alerts: cycle, jobs: cycle"
  expect choosing("try: H[command]\nexcept KeyError: breaks()", handlers)
    == "cycle, alerts: ok, jobs: ok"
}

test "a lookup in a try is certain, even if the dict is written there" {
  table = each("H", "\{'jobs': breaks}")
  expect choosing(
    "try: handler = {table}[command]\nexcept KeyError: pass\nelse: handler()",
    handlers,
  ) == only_jobs
}

test "reading a dict doesn't change it" {
  reading = each(
    "print(H, len(H), sorted(H), ', '.join(H), H.keys(), \{**H}, H['jobs'])",
    "top.add_argument('--like', choices=H)",
    "for name, handler in H.items(): pass",
    "def other():\n  H = \{}\n  H['jobs'] = works",
  )
  expect choosing("H[command]()", handlers + reading) == only_jobs
}

test "a dict that has been changed isn't followed" {
  change = each(
    "H['jobs'] = works",
    "H.update(jobs=works)",
    "del H['jobs']",
    "same = H; same |= \{'jobs': works}",
    "(lambda table: table.clear())(H)",
    "\{'inner': H}['inner']['jobs'] = works",
    "import other",
  )
  other = "\n## other.py\nimport __main__\n__main__.H['jobs'] = print"
  expect choosing("H[command](){other}", handlers + change) == "ok, alerts: ok, jobs: ok"
}

test "a handler only may be called if code that isn't followed may have changed its dict" {
  change =
    each("import plugin; plugin.patch(H)", "def patch(_): H['jobs'] = works\nlist(map(patch, 'x'))")
  expect choosing("H[command]()", handlers + change) == "ok, alerts: ok, jobs: may"
}

test "a match takes the first case that the choice matches" {
  code = each(
    "match command:\n  case 'jobs' | 'x': breaks()\n  case 'jobs': works()",
    "match command:\n  case None | 'alerts': works()\n  case _: breaks()",
    "match command:\n  case name if name in ['jobs']: importlib.import_module(name)",
    "match command:\n  case 'alerts' if False: breaks()\n  case ('jobs' as name): H[name]()",
    "match input(), command:\n  case [_]: works()\n  case _, 'jobs': breaks()",
    "import names\nmatch command:\n  case names.JOBS: breaks()\n## names.py\nJOBS = 'jobs'",
  )
  expect choosing(code, handlers) == only_jobs
}

test "a case that only may match leaves the later ones uncertain" {
  expect choosing(
    "match command:\n  case 'jobs' if args.full: pass\n  case 'jobs' | None: breaks()"
  ) == "cycle, alerts: ok, jobs: may"
  expect choosing("match command:\n  case str(): pass\n  case 'jobs': pass\n  case _: breaks()")
    == "may, alerts: may, jobs: ok"
  expect choosing("match 'other':\n  case 'other': breaks()") == "may, alerts: may, jobs: may"
}

test "a result, a parser and what the choice selects are followed out of a tuple" {
  result = each("args, rest = top.parse_known_args()", "args = top.parse_known_args()[0]")
  expect commands_of(start + result + "\nif args.command == 'jobs': breaks()") == only_jobs
  expect choosing("handler, _ = \{'jobs': (breaks, 'help')}[command]\nhandler()") == only_jobs
  expect choosing("", "def parts(): return top, sub\n_, same = parts()\nsame.add_parser('x')")
    == "ok, alerts: ok, jobs: ok, x: ok"
  expect choosing("handler, _ = breaks, 1\nhandler()") == "ok, alerts: ok, jobs: ok"
}

test "the choice can decide a condition that begins with an option" {
  expect choosing("if args.full and command == 'jobs': breaks()") == "ok, alerts: ok, jobs: may"
  expect choosing("if args.full or command == 'jobs': breaks()") == "may, alerts: may, jobs: cycle"
}
