import ./samples { commands_of }

const start = """
  import argparse, importlib, os, sys
  def breaks(*_): import jobs
  def works(*_): import alerts
  top = argparse.ArgumentParser()
  sub = top.add_subparsers(dest='command')
  for name in ['alerts', 'jobs']: sub.add_parser(name)

  """

// The code runs once `command` holds the choice, and `before` runs before that.
fn choosing(code: Str, before: Str = "") -> Text {
  commands_of("{start}{before}\nargs = top.parse_args()\ncommand = args.command\n{code}")
}

const only_jobs = "ok, alerts: ok, jobs: cycle"

test "a module's name can be joined from the choice" {
  name = each("'' + command", "f'\{command}'", "f'\{\"\"}' + '' + args.command")
  expect choosing("if command: importlib.import_module({name})") == only_jobs
  expect choosing("if command: importlib.import_module(f'\{command!r}')")
    == "ok, alerts: ok, jobs: ok"
}

test "a script with no subcommands has nothing more joined than without --commands" {
  expect commands_of("import importlib\nimportlib.import_module('jo' + 'bs')") == "ok"
}
