// The reports that --commands gives on a script's subcommands.
import server/scenarios { CommandResult }
import ./runs { module_cycle, package_cycle, run_in }

test "each subcommand gets a whole report of its own" with scenarios {
  files = """
    ## tool.py
    import argparse
    def deploy(args):
        import ops.alerts
    def nightly(args):
        import ops.jobs
    def usage(args):
        print("Name a command.")
    def main(argv=None):
        parser = argparse.ArgumentParser()
        parser.set_defaults(func=usage)
        sub = parser.add_subparsers()
        sub.add_parser("nightly", aliases=["n"]).set_defaults(func=nightly)
        sub.add_parser("deploy").set_defaults(func=deploy)
        args = parser.parse_args(argv)
        return args.func(args)
    if __name__ == "__main__":
        main()
    """
  stdout = """
    tool.py: ok
      Load order: __main__
    tool.py deploy: ok
      Load order: __main__, ops, ops.alerts, ops.jobs
    tool.py nightly: broken cycle
      tool.py:17       __main__            main()
      tool.py:15       __main__.main()     return args.func(args)
      tool.py:5        __main__.nightly()  import ops.jobs
      ops/jobs.py:1    ops.jobs            from ops import alerts
      ops/alerts.py:2  ops.alerts          class PageOnCall(jobs.Job): pass
      AttributeError: ops.jobs is half-loaded, and hasn't defined Job yet.
      Defined so far: nothing
      Job is defined at ops/jobs.py:2.
      Load order: __main__, ops, ops.jobs, ops.alerts

    """
  expect run_in(package_cycle + files, "--commands --order work")
    == CommandResult { exit_code: 1, stdout }
}

test "a script that stops early, or has no subcommands, gets one report" with scenarios {
  files = """
    ## early.py
    import argparse
    parser = argparse.ArgumentParser()
    parser.add_subparsers().add_parser("deploy")
    import ops.jobs
    parser.parse_args()
    ## plain.py
    import ops.alerts
    ## single.py
    import click
    @click.command()
    def main():
        import ops.jobs
    main()
    """
  stdout = """
    early.py: broken cycle
      early.py:4       __main__    import ops.jobs
      ops/jobs.py:1    ops.jobs    from ops import alerts
      ops/alerts.py:2  ops.alerts  class PageOnCall(jobs.Job): pass
      AttributeError: ops.jobs is half-loaded, and hasn't defined Job yet.
      Defined so far: nothing
      Job is defined at ops/jobs.py:2.
    plain.py: ok
    single.py: broken cycle
      single.py:5      __main__         main()
      single.py:4      __main__.main()  import ops.jobs
      ops/jobs.py:1    ops.jobs         from ops import alerts
      ops/alerts.py:2  ops.alerts       class PageOnCall(jobs.Job): pass
      AttributeError: ops.jobs is half-loaded, and hasn't defined Job yet.
      Defined so far: nothing
      Job is defined at ops/jobs.py:2.

    """
  expect run_in(package_cycle + files, "--commands work") == CommandResult { exit_code: 1, stdout }
}

test "subcommands are found at every depth, and in any module" with scenarios {
  files = """
    ## ops/db.py
    def register(sub):
        steps = sub.add_parser("db").add_subparsers(dest="step", required=True)
        steps.add_parser("up")
        steps.add_parser("down")
    def up():
        import ops.jobs
    def down():
        import ops.alerts
    STEPS = \{"up": up, "down": down}
    def run(args):
        STEPS[args.step]()
    ## ops/cli.py
    import argparse
    from ops import db
    if __name__ == "__main__":
        parser = argparse.ArgumentParser()
        sub = parser.add_subparsers(dest="command", required=True)
        sub.add_parser("version")
        db.register(sub)
        args, rest = parser.parse_known_args()
        match args.command:
            case "version":
                print(1)
            case _:
                db.run(args)
    """
  stdout = """
    ops/cli.py (python -m ops.cli): ok
    ops/cli.py db (python -m ops.cli): ok
    ops/cli.py db down (python -m ops.cli): ok
    ops/cli.py db up (python -m ops.cli): broken cycle
      ops/cli.py:13    __main__      db.run(args)
      ops/db.py:11     ops.db.run()  STEPS[args.step]()
      ops/db.py:6      ops.db.up()   import ops.jobs
      ops/jobs.py:1    ops.jobs      from ops import alerts
      ops/alerts.py:2  ops.alerts    class PageOnCall(jobs.Job): pass
      AttributeError: ops.jobs is half-loaded, and hasn't defined Job yet.
      Defined so far: nothing
      Job is defined at ops/jobs.py:2.
    ops/cli.py version (python -m ops.cli): ok

    """
  expect run_in(package_cycle + files, "--commands work/ops")
    == CommandResult { exit_code: 1, stdout }
}

test "the choice decides a condition, and an option doesn't" with scenarios {
  files = """
    ## tool.py
    import argparse
    parser = argparse.ArgumentParser()
    sub = parser.add_subparsers(dest="command")
    for name in ("deploy", "status"):
        sub.add_parser(name)
    report = sub.add_parser("report")
    report.add_argument("--full", action="store_true")
    report.set_defaults(full=False)
    args = parser.parse_args()
    if args.command in ("deploy", "status"):
        import ops.alerts
    elif args.command == "report":
        if args.full:
            import ops.jobs
    else:
        import ops.jobs
    """
  stdout = """
    tool.py: broken cycle
      tool.py:16       __main__    import ops.jobs
      ops/jobs.py:1    ops.jobs    from ops import alerts
      ops/alerts.py:2  ops.alerts  class PageOnCall(jobs.Job): pass
      AttributeError: ops.jobs is half-loaded, and hasn't defined Job yet.
      Defined so far: nothing
      Job is defined at ops/jobs.py:2.
    tool.py deploy: ok
    tool.py report: may break
      tool.py:14       __main__    import ops.jobs
      ops/jobs.py:1    ops.jobs    from ops import alerts
      ops/alerts.py:2  ops.alerts  class PageOnCall(jobs.Job): pass
      AttributeError: ops.jobs is half-loaded, and hasn't defined Job yet.
      Defined so far: nothing
      Job is defined at ops/jobs.py:2.
      Whether it happens depends on tool.py:13: if args.full:
    tool.py status: ok

    """
  expect run_in(package_cycle + files, "--commands work") == CommandResult { exit_code: 1, stdout }
}

test "a module whose name is joined from the subcommand is imported" with scenarios {
  files = """
    ## ops/audit.py
    def run(:
    ## tool.py
    import argparse, importlib, os
    parser = argparse.ArgumentParser()
    sub = parser.add_subparsers(dest="command", required=True)
    sub.add_parser("jobs")
    sub.add_parser("audit")
    sub.add_parser("alerts")
    sub.add_parser(os.environ.get("EXTRA", "extra"))
    args = parser.parse_args()
    importlib.import_module(f"ops.\{args.command}")
    """
  stdout = """
    tool.py: ok
      Note: tool.py:7: only a real run can tell which subcommands this adds, so they weren't rehearsed.
    tool.py alerts: ok
    tool.py audit: can't be rehearsed
      tool.py:9  __main__  importlib.import_module(f"ops.\{args.command}")
      Can't read ops/audit.py: line 1: invalid syntax
    tool.py jobs: broken cycle
      tool.py:9        __main__    importlib.import_module(f"ops.\{args.command}")
      ops/jobs.py:1    ops.jobs    from ops import alerts
      ops/alerts.py:2  ops.alerts  class PageOnCall(jobs.Job): pass
      AttributeError: ops.jobs is half-loaded, and hasn't defined Job yet.
      Defined so far: nothing
      Job is defined at ops/jobs.py:2.

    """
  expect run_in(package_cycle + files, "--commands work work/tool.py")
    == CommandResult { exit_code: 2, stdout }
}

test "a parser reads the command line from a list that has been filled" with scenarios {
  files = """
    ## main.py
    import argparse, sys
    def sync(args):
        import a
    p = argparse.ArgumentParser()
    p.add_subparsers(required=True).add_parser("sync").set_defaults(func=sync)
    argv = []
    argv.extend(sys.argv[1:])
    args = p.parse_args(argv)
    args.func(args)
    """
  stdout = """
    main.py: ok
    main.py sync: broken cycle
      main.py:9  __main__         args.func(args)
      main.py:3  __main__.sync()  import a
      a.py:1     a                import b
      b.py:1     b                from a import X
      ImportError: a is half-loaded, and hasn't defined X yet.
      Defined so far: nothing
      X is defined at a.py:2.

    """
  expect run_in(module_cycle + files, "--commands work work/main.py")
    == CommandResult { exit_code: 1, stdout }
}

test "a parser is followed through an instance, and a default may be set in doubt" with scenarios {
  files = """
    ## tool.py
    import argparse, os
    def load(args):
        import a
    class Tool:
        def __init__(self):
            self.parser = argparse.ArgumentParser()
            self.sub = self.parser.add_subparsers(required=True)
        def run(self):
            args = self.parser.parse_args()
            args.func(args)
    tool = Tool()
    tool.sub.add_parser("sync").set_defaults(func=load)
    check = tool.sub.add_parser("check")
    check.set_defaults(func=print)
    if os.environ.get("DEEP"):
        check.set_defaults(func=load)
    tool.run()
    """
  stdout = """
    tool.py: ok
    tool.py check: may break
      tool.py:17  __main__             tool.run()
      tool.py:10  __main__.Tool.run()  args.func(args)
      tool.py:3   __main__.load()      import a
      a.py:1      a                    import b
      b.py:1      b                    from a import X
      ImportError: a is half-loaded, and hasn't defined X yet.
      Defined so far: nothing
      X is defined at a.py:2.
      Whether it happens depends on tool.py:10: args.func(args)
    tool.py sync: broken cycle
      tool.py:17  __main__             tool.run()
      tool.py:10  __main__.Tool.run()  args.func(args)
      tool.py:3   __main__.load()      import a
      a.py:1      a                    import b
      b.py:1      b                    from a import X
      ImportError: a is half-loaded, and hasn't defined X yet.
      Defined so far: nothing
      X is defined at a.py:2.

    """
  expect run_in(module_cycle + files, "--commands work") == CommandResult { exit_code: 1, stdout }
}

test "subcommands that can't be listed are noted in the first report alone" with scenarios {
  files = """
    ## tool.py
    import argparse
    parser = argparse.ArgumentParser()
    sub = parser.add_subparsers(dest="command")
    db = sub.add_parser("db")
    sub.add_parser(input())
    if parser.parse_args().command == "db":
        db.add_subparsers().add_parser(input())
        parser.parse_args()
    """
  words = "only a real run can tell which subcommands this adds, so they weren't rehearsed."
  expect run_in(package_cycle + files, "--commands work") == CommandResult {
    stdout: "tool.py: ok\n  Note: tool.py:5: {words}\n  Note: tool.py:7: {words}\ntool.py db: ok\n",
  }
}

test "a click group's subcommands are rehearsed, with no frames of click's" with scenarios {
  files = """
    ## tool.py
    import click
    @click.group()
    def cli():
        pass
    @cli.command()
    @click.option("--full", is_flag=True)
    def run_nightly(full):
        import ops.jobs
    @click.group("db")
    @click.pass_context
    def database(ctx):
        import ops.alerts
    @database.command(name="up")
    def migrate():
        import ops.jobs
    cli.add_command(database)
    if __name__ == "__main__":
        cli()
        import ops.jobs
    """
  stdout = """
    tool.py: ok
    tool.py db: ok
    tool.py db up: ok
    tool.py run-nightly: broken cycle
      tool.py:18       __main__                cli()
      tool.py:8        __main__.run_nightly()  import ops.jobs
      ops/jobs.py:1    ops.jobs                from ops import alerts
      ops/alerts.py:2  ops.alerts              class PageOnCall(jobs.Job): pass
      AttributeError: ops.jobs is half-loaded, and hasn't defined Job yet.
      Defined so far: nothing
      Job is defined at ops/jobs.py:2.

    """
  expect run_in(package_cycle + files, "--commands work") == CommandResult { exit_code: 1, stdout }
}
