import ./samples { commands_of }

// Code that follows this begins on line 6.
const start = """
  import click, functools, os, sys
  def breaks(*_): import jobs
  def works(*_): import alerts
  @click.group()
  def cli(): pass

  """

const command_a = "@cli.command()\ndef a(): breaks()\n"

test "a command's body is run when it's called, and then it exits" {
  call = each("main()", "main.main(prog_name='x')", "main(['x'])", "main.callback(input()); exit()")
  command = start + "@click.command{each("", "()")}\n@click.argument('x')\ndef main(x): BODY\n"
  expect commands_of(command.replace("BODY", "breaks()") + call) == "cycle"
  expect commands_of(command.replace("BODY", "x and breaks()") + call) == "may"
  expect commands_of(command.replace("BODY", "pass") + call + "\nbreaks()") == "ok"
  expect commands_of(command.replace("BODY", "breaks()")) == "ok"
}

test "a group returns from its subcommand if standalone_mode is off" {
  code = "@cli.command()\ndef a(): {each("pass", "raise click.exceptions.Exit(0)")}\n"
  expect commands_of(start + code + "cli(standalone_mode=False)\nbreaks()") == "ok, a: cycle"
}

test "a subcommand is named as click names it" {
  code = """
    @cli.command
    def Run_All(): pass
    @cli.command(help='')
    def init_db_command(): pass
    @cli.group(None)
    def cmd(): pass
    cli.command('Is_Kept')(works)
    cli.add_command(click.command(name='own')(works))
    cli.add_command(click.Command('hidden', callback=breaks), name='given')
    cli()
    """
  expect commands_of(start + code)
    == "ok, Is_Kept: ok, cmd: ok, given: cycle, init-db: ok, own: ok, run-all: ok"
}

test "a wrapper gives the command its name, unless it has taken the function's" {
  wrap = "def timed(f):\n  def wrapper(*args, **kwargs): f(*args, **kwargs)\n  return RESULT\n"
  code = start + wrap + "@cli.command()\n@timed\ndef a(): breaks()\ncli()"
  renamed =
    each("functools.wraps(f)(wrapper)", "functools.update_wrapper(click.pass_obj(wrapper), f)")
  expect commands_of(code.replace("RESULT", renamed)) == "ok, a: cycle"
  expect commands_of(code.replace("RESULT", "wrapper")) == "ok, wrapper: cycle"
}

test "click's decorators don't hide a body" {
  decorator = each(
    "click.option('-x')",
    "click.version_option()",
    "click.pass_context",
    "click.decorators.pass_obj",
    "click.make_pass_decorator(dict)",
  )
  both = each("@cli.command()\n@{decorator}", "@click.option('-y')\n@cli.command()")
  expect commands_of(start + both + "\ndef a(*_): breaks()\ncli()") == "ok, a: cycle"
}

test "the context comes before a direct call's arguments" {
  code = start + "@click.pass_context\ndef helper(ctx, on=True): on and breaks()\n"
  expect commands_of(code + "helper(False)") == "ok"
}

test "the enclosing groups run first, and a group runs alone only if it says so" {
  code = start + "@cli.group(OPTION)\ndef db(): BODY\n@db.command()\ndef up(): breaks()\ncli()"
  expect commands_of(code.replace("OPTION", "").replace("BODY", "works()"))
    == "ok, db: ok, db up: ok"

  breaking = code.replace("BODY", "breaks()")
  expect commands_of(breaking.replace("OPTION", "")) == "ok, db: ok, db up: cycle"
  expect commands_of(breaking.replace("OPTION", "invoke_without_command=True"))
    == "ok, db: cycle, db up: cycle"
  expect commands_of(breaking.replace("OPTION", "invoke_without_command=input()"))
    == "ok, db: may, db up: cycle"
}

test "a group's body can add to a group below it, but not to itself" {
  code = """
    @click.group()
    def top():
      cli.command('late')(breaks)
      top.command('never')(breaks)
    top.add_command(cli)
    top()
    """
  expect commands_of(start + code) == "ok, cli: ok, cli late: cycle"
}

test "a group that's inside itself isn't listed without end" {
  expect commands_of(start + "cli.add_command(cli)\ncli()") == "ok, cli: ok"
}

test "a later command replaces one of the same name, or only may" {
  first = start + "cli.command('a')(works)\n"
  expect commands_of(first + "cli.command('a')(breaks)\ncli()") == "ok, a: cycle"
  expect commands_of(first + "if input(): cli.command('a')(breaks)\ncli()") == "ok, a: may"
}

test "a group can be given its commands, or its words" {
  listed = each("[a]", "\{'a': a}")
  expect commands_of(start + command_a + "click.Group(commands={listed})()") == "ok, a: cycle"
  expect commands_of(start + command_a + "cli(['a', input()])") == "cycle"
}

test "one of click's exceptions is an exit, unless a cycle led to it" {
  code = start + "class Own(click.UsageError): pass\n@cli.command()\ndef a():\n  BODY\ncli()"
  raising = "raise {each("click.Abort()", "click.exceptions.Exit", "Own('')")}"
  expect commands_of(code.replace("BODY", raising)) == "ok, a: ok"
  expect commands_of(code.replace("BODY", "try: breaks()\n  except AttributeError: {raising}"))
    == "ok, a: cycle"
  expect commands_of(code.replace("BODY", "raise ValueError")) == "ok, a: raises at main.py"
}

test "subcommands that click can't list are noted, and the others are rehearsed" {
  code = each(
    "cli.command(input())(works)",
    "cli.command()(os.getcwd)",
    "cli.command(input())",
    "cli.add_command(os.environ['X'])",
    "cli.add_command(click.command()(works), input())",
    "import plugin; plugin.register(cli)",
  )
  expect commands_of(start + code + "\n" + command_a + "cli()") == "ok (unlisted at 6), a: cycle"
}

test "a group whose class is the project's own is noted" {
  code = start
    + "class Own(click.BASE): pass\n@cli.MAKER(cls=Own)\ndef db(): pass\n"
    + command_a
    + "cli()"
  expect commands_of(code.replace("BASE", "Group").replace("MAKER", each("group", "command")))
    == "ok (unlisted at 7), a: cycle, db: ok"
  expect commands_of(code.replace("BASE", "Command").replace("MAKER", "command"))
    == "ok, a: cycle, db: ok"
}

test "an instance of the project's own class of group is noted, and its commands are rehearsed" {
  code = start + "class Own(click.Group): pass\nown = Own('own')\nown.command('a')(breaks)\n"
  expect commands_of(code + "own()") == "ok (unlisted at 7), a: cycle"
  expect commands_of(code + "cli.add_command(own)\ncli()")
    == "ok (unlisted at 7), own: ok, own a: cycle"
}

test "click can be imported in place of rich_click" {
  importing = "try: import rich_click as click\nexcept ImportError: import click\n"
  expect commands_of(importing + start.replace("import click, ", "import ") + command_a + "cli()")
    == "ok, a: cycle"
}

test "a command can be put in a group's dict of commands" {
  expect commands_of(start + "cli.commands['b'] = click.command()(breaks)\ncli()") == "ok, b: cycle"
}

test "a collection of groups is noted, and so is a group that's called after it was lost sight of" {
  code = each(
    "click.CommandCollection(sources=[cli])()",
    "click.command(cls=click.CommandCollection, sources=[cli])(works)()",
    "groups = \{}; groups[1] = cli\ngroups[1]()",
  )
  expect commands_of(start + command_a + code) == "ok (unlisted at 8)"
  expect commands_of(start + command_a + "groups = [cli]\ngroups.sort()") == "ok"
}

test "names that only look like a group's aren't noted" {
  code = """
    import click
    class Shell:
      def __init__(self): self.commands = \{}; self.commands['x'] = print
    Shell().run()
    for match in input(): match.group(1)
    click.command()(lambda: None)()
    """
  expect commands_of(code) == "ok"
}
