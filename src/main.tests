// These tests run the real main on a simulated machine.
import server/scenarios { CommandResult, main_host, run_command, write_file }
import ./end_to_end/runs {
  break_cycle, in_project, in_src, module_cycle, package_cycle, run_in, two_scripts,
}

test "each script gets success or its stack" with scenarios {
  in_project(two_scripts, () => {
    expect run_command("work work/page.py") == CommandResult { stdout: "page.py: ok\n" }

    break_cycle()
    stdout = """
      page.py: broken cycle
        page.py:1        __main__    import ops.jobs
        ops/jobs.py:2    ops.jobs    from .alerts import LEVEL
        ops/alerts.py:2  ops.alerts  from .jobs import QUEUE
        ImportError: ops.jobs is half-loaded, and hasn't defined QUEUE yet.
        Defined so far: os
        QUEUE is defined at ops/jobs.py:3.
      deploy.py: ok

      """
    expect run_command("work work/page.py work/deploy.py") == CommandResult { exit_code: 1, stdout }
  })
}

test "with no script named, each one that's found is rehearsed" with scenarios {
  in_project(two_scripts, () => {
    write_file("work/bin/backup", "#!/usr/bin/python3\nimport ops\n")
    write_file("work/bin/restore", "#!/bin/sh\npython3 backup\n")
    for skipped in [".cache", "env", "node_modules"] { write_file("work/{skipped}/x.py", "def (") }
    write_file("work/env/pyvenv.cfg", "")
    expect run_command("work")
      == CommandResult { stdout: "bin/backup: ok\ndeploy.py: ok\npage.py: ok\n" }

    result = run_command("work/ops")
    expect result.exit_code == 2 and result.stderr.contains("found no entry script")
  })
}

test "a risk names what it depends on, and doesn't change the exit code" with scenarios {
  in_project(two_scripts, () => {
    break_cycle()
    write_file("work/page.py", "import sys\nif sys.argv[1:]:\n  import ops.jobs\n")
    result = run_command("work work/page.py")
    expect result.exit_code == 0 and result.stdout.starts_with("page.py: may break\n  page.py:3 ")
    expect result.stdout.ends_with("  Whether it happens depends on page.py:2: if sys.argv[1:]:\n")
  })
}

test "a package can be named by itself, with a script beside it" with scenarios {
  in_project(two_scripts, () => {
    expect run_command("--order work/ops work/page.py").stdout
      == "page.py: ok\n  Load order: __main__, ops, ops.jobs, ops.alerts\n"
  })
}

test "a script in a package is started by python -m, unless it's started directly" with scenarios {
  in_project(two_scripts, () => {
    expect run_command("work work/ops/alerts.py").stdout
      == "ops/alerts.py (python -m ops.alerts): ok\n"
    expect run_command("--direct work work/ops/alerts.py").stdout.contains("has no package")
  })
}

test "--path adds a folder, and an extension module has any name" with scenarios {
  in_project(two_scripts, () => {
    write_file("work/lib/util.py", "from ops.fast import anything\n")
    write_file("work/ops/fast.cpython-311-x86_64-linux-gnu.so", "")
    write_file("work/run", "import util\n")
    expect run_command("work work/run").stdout
      .contains("util was taken for a library. If it's the one in lib,")
    expect run_command("--order --path work/lib work work/run").stdout
      == "run: ok\n  Load order: __main__, util, ops, ops.fast\n"
  })
}

test "a --path that's beside the named package is read" with scenarios {
  in_project(two_scripts, () => {
    write_file("work/lib/util.py", "def (\n")
    write_file("work/page.py", "import util\n")
    result = run_command("--path work/lib work/ops work/page.py")
    expect result.exit_code == 2 and result.stdout.contains("Can't read lib/util.py")
  })
}

test "naming the package gives the project's report, wherever --path is" with scenarios {
  in_project(two_scripts, () => {
    folder = each("work", "work/lib", "work/lib/deep", "work/.lib", "work/ops/vendor")
    write_file("{folder}/{each("util", "util/__init__")}.py", "import ops.jobs\n")
    write_file("work/page.py", "import util\n")
    break_cycle()

    whole = run_command("--order --path {folder} work work/page.py")
    expect whole.exit_code == 1
    expect run_command("--order --path {folder} work/ops work/page.py") == whole
  })
}

test "a stray initializer at the top doesn't hide the whole project without a word" with scenarios {
  in_project(two_scripts, () => {
    write_file("work/__init__.py", "")
    expect run_command("work work/page.py").stdout
      .contains("ops was taken for a library. If it's the one in work,")
  })
}

test "a file that doesn't parse is never ok" with scenarios {
  in_project(two_scripts, () => {
    write_file("work/ops/alerts.py", "def (\n")
    write_file("work/deploy.py", "import ops.alerts  # \u{1b}[2J\n")
    stdout = """
      deploy.py: can't be rehearsed
        deploy.py:1  __main__  import ops.alerts  #  [2J
        Can't read ops/alerts.py: line 1: invalid syntax

      """
    expect run_command("work work/deploy.py") == CommandResult { exit_code: 2, stdout }
  })
}

test "no script is ok if a folder can't be listed" with scenarios {
  in_project(two_scripts, () => {
    main_host().edit_disk(disk => disk.denied = ["work/ops/alerts.py"])
    expect run_command("work work/deploy.py") == CommandResult {
      exit_code: 2,
      stderr: "import-rehearsal: \"work/ops\": access is denied\n",
    }
  })
}

test "a hidden folder is read if a script or --path names it" with scenarios {
  in_project(two_scripts, () => {
    write_file("work/.ci/bin/run.py", "import helper\n")
    write_file("work/.ci/bin/helper.py", "def (\n")
    write_file("work/page.py", "import helper\n")
    result = run_command(each("work work/.ci/bin/run.py", "--path work/.ci/bin work work/page.py"))
    expect result.exit_code == 2 and result.stdout.contains("Can't read .ci/bin/helper.py")
  })
}

test "a script isn't ok if an uncertain exception kept the rest from being rehearsed"
    with scenarios {
  in_project(two_scripts, () => {
    write_file("work/ops/alerts.py", "def (\n")
    write_file(
      "work/deploy.py",
      "ON = False\n__import__(input())\nif not ON: raise KeyError\nimport ops.alerts\n",
    )
    stdout = """
      deploy.py: can't be rehearsed
        deploy.py:3  __main__  if not ON: raise KeyError
        It may stop at this exception, so the rest wasn't rehearsed.
        Note: deploy.py:2: only a real run can tell what this imports. What follows isn't certain.

      """
    expect run_command("work work/deploy.py") == CommandResult { exit_code: 2, stdout }
  })
}

test "wrong arguments are refused" with scenarios {
  in_project(two_scripts, () => {
    write_file("other.py", "")
    expect run_command("work other.py")
      == CommandResult { exit_code: 2, stderr: "import-rehearsal: other.py isn't in the project\n" }
    expect run_command("nowhere") == CommandResult {
      exit_code: 2,
      stderr: "import-rehearsal: \"nowhere\": no such file or folder\n",
    }

    expect run_command("work work/none.py").exit_code == 2
    expect run_command("").exit_code == 2
  })
}

test "src isn't searched if the project imports it as a package" with scenarios {
  files = """
    ## run.py
    from src.yaml import read
    read("a: 1")
    ## src/__init__.py
    ## src/yaml.py
    from yaml import safe_load

    def read(text):
        return safe_load(text)
    """
  stdout = """
    run.py: ok
      Note: src/yaml.py:1: yaml was taken for a library. If it's the one in src, name that folder with --path.

    """
  expect run_in(files, "work work/run.py") == CommandResult { stdout }
}

test "src is searched if nothing imports it, though it has an initializer" with scenarios {
  files = """
    ## run.py
    import a
    ## src/__init__.py
    ## src/a.py
    import b
    X = 1
    ## src/b.py
    from a import X
    """
  stdout = """
    run.py: broken cycle
      run.py:1    __main__  import a
      src/a.py:1  a         import b
      src/b.py:1  b         from a import X
      ImportError: a is half-loaded, and hasn't defined X yet.
      Defined so far: nothing
      X is defined at src/a.py:2.

    """
  expect run_in(files, "work work/run.py") == CommandResult { exit_code: 1, stdout }
}

test "a script says so if the files beside it weren't read" with scenarios {
  files = """
    ## run.py
    import json, ops
    import common
    import yaml
    ## common.py
    from ops import jobs
    ## ops/__init__.py
    ## ops/jobs.py
    from ops import alerts
    class Job: pass
    ## ops/alerts.py
    from ops.jobs import Job
    """
  stdout = """
    run.py: ok
      Note: run.py:2: common was taken for a library. Files beside run.py weren't read, so name their folder with --path.

    """
  expect run_in(files, "work/ops work/run.py") == CommandResult { stdout }
}

test "a script's neighbor is loaded or else noted, whatever is named" with scenarios {
  in_project(two_scripts, () => {
    folder = each("work", "work/bin", "work/.ci/bin", "work/opsx", "work/ops/bin")
    write_file("{folder}/run.py", "import os, ops\nimport common, yaml\n")
    write_file("{folder}/common.py", "")
    write_file("work/lib/other.py", "")
    named = each("work", "work/ops", "work/ops --path work/lib", "work/ops --path {folder}")

    // The script is given twice, since each rehearsal has its own note.
    stdout = run_command("--order {named} {folder}/run.py {folder}/run.py").stdout
    script = "{folder}/run.py".trim_prefix("work/")
    note = "{script}:2: common was taken for a library. Files beside {script} weren't read"
    notes = if stdout.contains("ops, common\n") { 0 } else { 2 }
    expect stdout.count(note) == notes and stdout.count("weren't read") == notes
  })
}

test "the note on unread files goes to the first import that may be one of them" with scenarios {
  in_project(two_scripts, () => {
    (code, noted) = each(
      ("import ops.jobs, later", "ops/jobs.py:1: yaml"),
      ("import os.path, __main__\nimport yaml.parser", "page.py:2: yaml"),
      ("if input(): import ops.typo\n__import__('yaml')", "page.py:2: yaml"),
      ("import space.named\nimport space.unread", "page.py:2: space.unread"),
      ("from space import named, unread", "page.py:1: space.unread"),
    )
    write_file("work/ops/jobs.py", "import yaml\n")
    write_file("work/space/named.py", "")
    write_file("work/page.py", code)
    expect run_command("work/ops work/page.py work/space/named.py").stdout == """
      page.py: ok
        Note: {noted} was taken for a library. Files beside page.py weren't read, so name their folder with --path.
      space/named.py: ok

      """
  })
}

test "a comment that isn't UTF-8 only stops a script that's started by its path" with scenarios {
  in_project(two_scripts, () => {
    write_file("work/ops/alerts.py", concat(["# caf", [0xe9], "\nLEVEL = 1"]))
    expect run_command("work") == CommandResult { stdout: "deploy.py: ok\npage.py: ok\n" }
    expect run_command("work work/ops/alerts.py").exit_code == 0

    stdout = """
      ops/alerts.py: can't be rehearsed
        Can't read ops/alerts.py: invalid or missing encoding declaration

      """
    expect run_command("--direct work work/ops/alerts.py") == CommandResult { exit_code: 2, stdout }
  })
}

test "a loop goes on to its next item after continue" with scenarios {
  script = """
    import importlib
    for name in ["b", "a"]:
        if name == "b":
            continue
        importlib.import_module(name)
    """
  stdout = """
    run.py: broken cycle
      run.py:5  __main__  importlib.import_module(name)
      a.py:1    a         import b
      b.py:1    b         from a import X
      ImportError: a is half-loaded, and hasn't defined X yet.
      Defined so far: nothing
      X is defined at a.py:2.

    """
  expect run_in("{module_cycle}## run.py\n{script}", "work work/run.py")
    == CommandResult { exit_code: 1, stdout }
}

test "nothing is imported after code that can only exit" with scenarios {
  both_sides = """
    import os, sys
    if os.environ.get("QUIET"):
        sys.exit(0)
    else:
        print("retired")
        sys.exit(0)
    """
  script = each(both_sides, "while True:\n  if input() == 'q': exit()")
  expect run_in("{module_cycle}## run.py\n{script}\nimport a\n", "work work/run.py")
    == CommandResult { stdout: "run.py: ok\n" }
}

test "a name that another module has deleted is missing" with scenarios {
  files = """
    ## run.py
    import a
    ## a.py
    X = 0
    import b
    X = 1
    ## b.py
    import a
    del a.X
    from a import X
    """
  stdout = """
    run.py: broken cycle
      run.py:1  __main__  import a
      a.py:2    a         import b
      b.py:3    b         from a import X
      ImportError: a is half-loaded, and hasn't defined X yet.
      Defined so far: nothing
      X is defined at a.py:3.

    """
  expect run_in(files, "work work/run.py") == CommandResult { exit_code: 1, stdout }
}

test "a submodule isn't loaded if its package's __getattr__ answers for it" with scenarios {
  files = """
    ## run.py
    from p import m
    ## p/__init__.py
    def __getattr__(name):
        if name == "m":
            return 1
        raise AttributeError(name)
    ## p/m.py
    import a
    """
  expect run_in(module_cycle + files, "work work/run.py")
    == CommandResult { stdout: "run.py: ok\n" }
}

test "a cycle is broken after a module has imported libraries into its globals" with scenarios {
  files = """
    ## run.py
    import compat
    import a
    ## compat.py
    for name in ("json", "csv"):
        globals()[name] = __import__(name)
    """
  stdout = """
    run.py: broken cycle
      run.py:2  __main__  import a
      a.py:1    a         import b
      b.py:1    b         from a import X
      ImportError: a is half-loaded, and hasn't defined X yet.
      Defined so far: nothing
      X is defined at a.py:2.

    """
  expect run_in(module_cycle + files, "work work/run.py") == CommandResult { exit_code: 1, stdout }
}

test "each subcommand gets a whole report of its own" with scenarios {
  files = """
    ## tool.py
    import argparse
    def deploy(args):
        import ops.alerts
    def nightly(args):
        import ops.jobs
    def usage(args):
        print("Name a command.")
    def main(argv=None):
        parser = argparse.ArgumentParser()
        parser.set_defaults(func=usage)
        sub = parser.add_subparsers()
        sub.add_parser("nightly", aliases=["n"]).set_defaults(func=nightly)
        sub.add_parser("deploy").set_defaults(func=deploy)
        args = parser.parse_args(argv)
        return args.func(args)
    if __name__ == "__main__":
        main()
    """
  stdout = """
    tool.py: ok
      Load order: __main__
    tool.py deploy: ok
      Load order: __main__, ops, ops.alerts, ops.jobs
    tool.py nightly: broken cycle
      tool.py:17       __main__            main()
      tool.py:15       __main__.main()     return args.func(args)
      tool.py:5        __main__.nightly()  import ops.jobs
      ops/jobs.py:1    ops.jobs            from ops import alerts
      ops/alerts.py:2  ops.alerts          class PageOnCall(jobs.Job): pass
      AttributeError: ops.jobs is half-loaded, and hasn't defined Job yet.
      Defined so far: nothing
      Job is defined at ops/jobs.py:2.
      Load order: __main__, ops, ops.jobs, ops.alerts

    """
  expect run_in(package_cycle + files, "--commands --order work")
    == CommandResult { exit_code: 1, stdout }
}

test "subcommands that can't be listed are noted in the first report alone" with scenarios {
  files = """
    ## tool.py
    import argparse
    parser = argparse.ArgumentParser()
    sub = parser.add_subparsers(dest="command")
    db = sub.add_parser("db")
    sub.add_parser(input())
    if parser.parse_args().command == "db":
        db.add_subparsers().add_parser(input())
        parser.parse_args()
    """
  words = "only a real run can tell which subcommands this adds, so they weren't rehearsed."
  expect run_in(package_cycle + files, "--commands work") == CommandResult {
    stdout: "tool.py: ok\n  Note: tool.py:5: {words}\n  Note: tool.py:7: {words}\ntool.py db: ok\n",
  }
}

test "a module whose name is joined from the subcommand is imported" with scenarios {
  files = """
    ## ops/audit.py
    def run(:
    ## tool.py
    import argparse, importlib, os
    parser = argparse.ArgumentParser()
    sub = parser.add_subparsers(dest="command", required=True)
    sub.add_parser("jobs")
    sub.add_parser("audit")
    sub.add_parser("alerts")
    sub.add_parser(os.environ.get("EXTRA", "extra"))
    args = parser.parse_args()
    importlib.import_module(f"ops.\{args.command}")
    """
  stdout = """
    tool.py: ok
      Note: tool.py:7: only a real run can tell which subcommands this adds, so they weren't rehearsed.
    tool.py alerts: ok
    tool.py audit: can't be rehearsed
      tool.py:9  __main__  importlib.import_module(f"ops.\{args.command}")
      Can't read ops/audit.py: line 1: invalid syntax
    tool.py jobs: broken cycle
      tool.py:9        __main__    importlib.import_module(f"ops.\{args.command}")
      ops/jobs.py:1    ops.jobs    from ops import alerts
      ops/alerts.py:2  ops.alerts  class PageOnCall(jobs.Job): pass
      AttributeError: ops.jobs is half-loaded, and hasn't defined Job yet.
      Defined so far: nothing
      Job is defined at ops/jobs.py:2.

    """
  expect run_in(package_cycle + files, "--commands work work/tool.py")
    == CommandResult { exit_code: 2, stdout }
}

test "the choice decides a condition, and an option doesn't" with scenarios {
  files = """
    ## tool.py
    import argparse
    parser = argparse.ArgumentParser()
    sub = parser.add_subparsers(dest="command")
    for name in ("deploy", "status"):
        sub.add_parser(name)
    report = sub.add_parser("report")
    report.add_argument("--full", action="store_true")
    report.set_defaults(full=False)
    args = parser.parse_args()
    if args.command in ("deploy", "status"):
        import ops.alerts
    elif args.command == "report":
        if args.full:
            import ops.jobs
    else:
        import ops.jobs
    """
  stdout = """
    tool.py: broken cycle
      tool.py:16       __main__    import ops.jobs
      ops/jobs.py:1    ops.jobs    from ops import alerts
      ops/alerts.py:2  ops.alerts  class PageOnCall(jobs.Job): pass
      AttributeError: ops.jobs is half-loaded, and hasn't defined Job yet.
      Defined so far: nothing
      Job is defined at ops/jobs.py:2.
    tool.py deploy: ok
    tool.py report: may break
      tool.py:14       __main__    import ops.jobs
      ops/jobs.py:1    ops.jobs    from ops import alerts
      ops/alerts.py:2  ops.alerts  class PageOnCall(jobs.Job): pass
      AttributeError: ops.jobs is half-loaded, and hasn't defined Job yet.
      Defined so far: nothing
      Job is defined at ops/jobs.py:2.
      Whether it happens depends on tool.py:13: if args.full:
    tool.py status: ok

    """
  expect run_in(package_cycle + files, "--commands work") == CommandResult { exit_code: 1, stdout }
}

test "subcommands are found at every depth, and in any module" with scenarios {
  files = """
    ## ops/db.py
    def register(sub):
        steps = sub.add_parser("db").add_subparsers(dest="step", required=True)
        steps.add_parser("up")
        steps.add_parser("down")
    def up():
        import ops.jobs
    def down():
        import ops.alerts
    STEPS = \{"up": up, "down": down}
    def run(args):
        STEPS[args.step]()
    ## ops/cli.py
    import argparse
    from ops import db
    if __name__ == "__main__":
        parser = argparse.ArgumentParser()
        sub = parser.add_subparsers(dest="command", required=True)
        sub.add_parser("version")
        db.register(sub)
        args, rest = parser.parse_known_args()
        match args.command:
            case "version":
                print(1)
            case _:
                db.run(args)
    """
  stdout = """
    ops/cli.py (python -m ops.cli): ok
    ops/cli.py db (python -m ops.cli): ok
    ops/cli.py db down (python -m ops.cli): ok
    ops/cli.py db up (python -m ops.cli): broken cycle
      ops/cli.py:13    __main__      db.run(args)
      ops/db.py:11     ops.db.run()  STEPS[args.step]()
      ops/db.py:6      ops.db.up()   import ops.jobs
      ops/jobs.py:1    ops.jobs      from ops import alerts
      ops/alerts.py:2  ops.alerts    class PageOnCall(jobs.Job): pass
      AttributeError: ops.jobs is half-loaded, and hasn't defined Job yet.
      Defined so far: nothing
      Job is defined at ops/jobs.py:2.
    ops/cli.py version (python -m ops.cli): ok

    """
  expect run_in(package_cycle + files, "--commands work/ops")
    == CommandResult { exit_code: 1, stdout }
}

test "a click group's subcommands are rehearsed, with no frames of click's" with scenarios {
  files = """
    ## tool.py
    import click
    @click.group()
    def cli():
        pass
    @cli.command()
    @click.option("--full", is_flag=True)
    def run_nightly(full):
        import ops.jobs
    @click.group("db")
    @click.pass_context
    def database(ctx):
        import ops.alerts
    @database.command(name="up")
    def migrate():
        import ops.jobs
    cli.add_command(database)
    if __name__ == "__main__":
        cli()
        import ops.jobs
    """
  stdout = """
    tool.py: ok
    tool.py db: ok
    tool.py db up: ok
    tool.py run-nightly: broken cycle
      tool.py:18       __main__                cli()
      tool.py:8        __main__.run_nightly()  import ops.jobs
      ops/jobs.py:1    ops.jobs                from ops import alerts
      ops/alerts.py:2  ops.alerts              class PageOnCall(jobs.Job): pass
      AttributeError: ops.jobs is half-loaded, and hasn't defined Job yet.
      Defined so far: nothing
      Job is defined at ops/jobs.py:2.

    """
  expect run_in(package_cycle + files, "--commands work") == CommandResult { exit_code: 1, stdout }
}

test "a script that stops early, or has no subcommands, gets one report" with scenarios {
  files = """
    ## early.py
    import argparse
    parser = argparse.ArgumentParser()
    parser.add_subparsers().add_parser("deploy")
    import ops.jobs
    parser.parse_args()
    ## plain.py
    import ops.alerts
    ## single.py
    import click
    @click.command()
    def main():
        import ops.jobs
    main()
    """
  stdout = """
    early.py: broken cycle
      early.py:4       __main__    import ops.jobs
      ops/jobs.py:1    ops.jobs    from ops import alerts
      ops/alerts.py:2  ops.alerts  class PageOnCall(jobs.Job): pass
      AttributeError: ops.jobs is half-loaded, and hasn't defined Job yet.
      Defined so far: nothing
      Job is defined at ops/jobs.py:2.
    plain.py: ok
    single.py: broken cycle
      single.py:5      __main__         main()
      single.py:4      __main__.main()  import ops.jobs
      ops/jobs.py:1    ops.jobs         from ops import alerts
      ops/alerts.py:2  ops.alerts       class PageOnCall(jobs.Job): pass
      AttributeError: ops.jobs is half-loaded, and hasn't defined Job yet.
      Defined so far: nothing
      Job is defined at ops/jobs.py:2.

    """
  expect run_in(package_cycle + files, "--commands work") == CommandResult { exit_code: 1, stdout }
}

test "installed commands are rehearsed after the scripts" with scenarios {
  files = """
    ## pyproject.toml
    [project]
    name = "ops"
    version = "1.0"

    [project.scripts]
    ops-old = "ops.cli:old_main"
    ops = "ops.cli:main"
    ## src/ops/cli.py
    import argparse
    def main():
        parser = argparse.ArgumentParser()
        parser.add_subparsers(dest="command").add_parser("nightly")
        if parser.parse_args().command is None:
            return
        import ops.jobs
    if __name__ == "__main__":
        import ops.alerts
        main()
    """
  stdout = """
    src/ops/cli.py (python -m ops.cli): ok
    src/ops/cli.py nightly (python -m ops.cli): ok
    ops (ops.cli:main): ok
    ops nightly (ops.cli:main): broken cycle
      src/ops/cli.py:7     ops.cli.main()  import ops.jobs
      src/ops/jobs.py:1    ops.jobs        from ops import alerts
      src/ops/alerts.py:2  ops.alerts      class PageOnCall(jobs.Job): pass
      AttributeError: ops.jobs is half-loaded, and hasn't defined Job yet.
      Defined so far: nothing
      Job is defined at src/ops/jobs.py:2.
    ops-old (ops.cli:old_main): fails, but not because of a cycle
      ImportError: ops.cli has no name old_main at this point.

    """
  expect run_in(in_src(package_cycle) + files, "--commands work")
    == CommandResult { exit_code: 1, stdout }
}

test "a pyproject.toml that can't be parsed gets one report" with scenarios {
  files = """
    ## pyproject.toml
    [project.scripts
    ops = "ops.cli:main"
    ## run.py
    import ops.alerts
    """
  stdout = """
    run.py: ok
    pyproject.toml: can't be rehearsed
      Can't read pyproject.toml: it isn't valid TOML

    """
  expect run_in(package_cycle + files, "--commands work") == CommandResult { exit_code: 2, stdout }
}

fn run_installed(entry: Str, code: Str, options: Str = "") -> CommandResult {
  files = "## pyproject.toml\n[project.scripts]\nops = {entry}\n## ops/cli.py\n{code}"
  run_in(package_cycle + files, "--commands {options}work")
}

test "an installed command's module is imported by its name, and its function is called"
    with scenarios {
  code = "def main(on=True):\n  if on: import ops.alerts\nclass App:\n  run = staticmethod(main)\n"
  reference = each("ops.cli:main", "ops.cli : App.run [color]")
  expect run_installed("'{reference}'", code, "--order ") == CommandResult {
    stdout: "ops ({reference}): ok\n  Load order: ops, ops.cli, ops.alerts, ops.jobs\n",
  }
}

test "an installed click group has its subcommands" with scenarios {
  code =
    "import click\n@click.group()\ndef cli(): pass\n@cli.command()\ndef run(): import ops.jobs\n"
  expect run_installed("'ops.cli:cli'", code).stdout.starts_with(
    "ops (ops.cli:cli): ok\nops run (ops.cli:cli): broken cycle\n  ops/cli.py:5     ops.cli.run()"
  )
}

test "an installed command can be something of a library's" with scenarios {
  reference = "ops.cli:{each("main", "sys.exit", "sys.modules", "sys._getframe")}"
  expect run_installed("'{reference}'", "import sys\nmain = {each("globals", "super", "exec")}")
    == CommandResult { stdout: "ops ({reference}): ok\n" }
}

test "an installed command's own folder isn't searched, though --path is" with scenarios {
  code = "def main(): import jobs\n"
  expect run_installed("'ops.cli:main'", code).stdout.contains("jobs was taken for a library")
  expect run_installed("'cli:main'", code, "--order --path work/ops ").stdout
    .ends_with("ops (cli:main): ok\n  Load order: cli, jobs, ops, ops.alerts, ops.jobs\n")
}

test "an entry that's malformed can't be rehearsed" with scenarios {
  malformed =
    each("ops.cli", "ops.cli:", ":main", ".cli:main", "ops.cli:main()", "ops.cli:a..b", "")
  expect run_installed("'{malformed}'", "") == CommandResult {
    exit_code: 2,
    stdout: "ops ({malformed}): can't be rehearsed\n  Can't read pyproject.toml: this entry isn't of the form module:function\n",
  }
}

test "an entry whose module isn't in the project, or can't be read, can't be rehearsed"
    with scenarios {
  module = each("ops.gone", "json", "gone.cli")
  expect run_installed("'{module}:main'", "") == CommandResult {
    exit_code: 2,
    stdout: "ops ({module}:main): can't be rehearsed\n  Can't read {module}: it isn't in the project\n",
  }

  expect run_installed("3", "").exit_code == 2
  expect run_installed("'ops.cli:main'", "def (").stdout.ends_with(
    "ops (ops.cli:main): can't be rehearsed\n  Can't read ops/cli.py: line 1: invalid syntax\n"
  )
}

test "pyproject.toml is only read for --commands, and if no script is named" with scenarios {
  files = "## run.py\n## pyproject.toml\n{each("[", "project = 1", "project.scripts = 'ops'")}"
  expect run_in(package_cycle + files, each("work", "--commands work work/run.py"))
    == CommandResult { stdout: "run.py: ok\n" }
  expect run_in(package_cycle + files, "--commands work").exit_code == 2
}

test "a risk can depend on the launcher's import of an extension module" with scenarios {
  files = """
    ## pyproject.toml
    project.scripts.fast = 'p.q.fast:main'
    ## p/__init__.py
    try: import p.q
    except AttributeError: pass
    ## p/q/__init__.py
    import ops.jobs
    ## p/q/fast.so

    """
  result = run_in(package_cycle + files, "--commands work")
  expect result.exit_code == 0 and result.stdout.starts_with("fast (p.q.fast:main): may break\n")
}

test "excluded folders get no reports, even for files that can't be parsed" with scenarios {
  files = """
    ## deploy.py
    import ops.alerts
    ## ops/__init__.py
    ## ops/alerts.py
    LEVEL = 1
    ## legacy/backup.py
    print "backing up"
    ## vendor/rich/__init__.py
    ## vendor/rich/__main__.py
    from rich.markdown import Markdown
    """
  expect run_in(files, "--exclude work/legacy --exclude work/vendor work")
    == CommandResult { stdout: "deploy.py: ok\n" }
}

test "--exclude names one folder, however it's written, and no pattern" with scenarios {
  files = """
    ## old/run.py
    import ops.jobs
    ## old/deep/fix.py
    def (
    ## older/run.py
    import ops.jobs
    ## old.py
    import ops
    ## tools/old/run.py
    import ops
    """
  stdout = """
    old.py: ok
    older/run.py: broken cycle
      older/run.py:1   __main__    import ops.jobs
      ops/jobs.py:1    ops.jobs    from ops import alerts
      ops/alerts.py:2  ops.alerts  class PageOnCall(jobs.Job): pass
      AttributeError: ops.jobs is half-loaded, and hasn't defined Job yet.
      Defined so far: nothing
      Job is defined at ops/jobs.py:2.
    tools/old/run.py: ok

    """
  folder = each("work/old", "./work/old/", "work/older/../old")
  expect run_in(package_cycle + files, "--exclude {folder} work")
    == CommandResult { exit_code: 1, stdout }
}

test "a script that's named is rehearsed, though it's in an excluded folder" with scenarios {
  files = """
    ## legacy/nightly.py
    import ops.jobs
    ## legacy/backup.py
    print "backing up"
    ## deploy.py
    import ops
    """
  stdout = """
    legacy/nightly.py: broken cycle
      legacy/nightly.py:1  __main__    import ops.jobs
      ops/jobs.py:1        ops.jobs    from ops import alerts
      ops/alerts.py:2      ops.alerts  class PageOnCall(jobs.Job): pass
      AttributeError: ops.jobs is half-loaded, and hasn't defined Job yet.
      Defined so far: nothing
      Job is defined at ops/jobs.py:2.

    """
  expect run_in(package_cycle + files, "--exclude work/legacy work work/legacy/nightly.py")
    == CommandResult { exit_code: 1, stdout }
}

test "what excluded files import has no say in the scripts, or in whether src is searched"
    with scenarios {
  files = """
    ## run.py
    import ops.jobs
    ## seed.py
    ROWS = []
    ## tests/test_ops.py
    import src.ops
    import seed
    """
  stdout = """
    run.py: broken cycle
      run.py:1             __main__    import ops.jobs
      src/ops/jobs.py:1    ops.jobs    from ops import alerts
      src/ops/alerts.py:2  ops.alerts  class PageOnCall(jobs.Job): pass
      AttributeError: ops.jobs is half-loaded, and hasn't defined Job yet.
      Defined so far: nothing
      Job is defined at src/ops/jobs.py:2.
    seed.py: ok

    """
  expect run_in(in_src(package_cycle) + files, "--exclude work/tests work")
    == CommandResult { exit_code: 1, stdout }
  expect run_in(
    in_src(package_cycle) + files,
    "--exclude work/tests work work/run.py work/seed.py",
  ).stdout == stdout
}

test "a script still loads the excluded files that it imports" with scenarios {
  (files, exit_code) = each(
    ("## run.py\nimport ops.jobs\n", 1),
    ("## run.py\nimport ops.retired\n## ops/retired.py\nprint 1\n", 2),
  )
  whole = run_in(package_cycle + files, "--order work work/run.py")
  expect whole.exit_code == exit_code
  expect run_in(package_cycle + files, "--order --exclude work/ops work") == whole
}

test "a folder can be both searched and excluded" with scenarios {
  files = "## run.py\nimport six\n## vendor/six.py\nif __name__ == '__main__': pass\n"
  expect run_in(
    package_cycle + files,
    "--order --direct --path work/vendor --exclude work/vendor work",
  ) == CommandResult { stdout: "run.py: ok\n  Load order: __main__, six\n" }
}

test "excluding a folder doesn't get it read" with scenarios {
  in_project(two_scripts, () => {
    write_file("work/.old/helper.py", "def (\n")
    write_file("work/bin/helper.py", "def (\n")
    write_file("work/bin/run.py", "import helper\n")
    write_file("work/page.py", "import helper\n")
    arguments = each("work work/page.py", "work/ops work/bin/run.py")
    expect run_command("--exclude work/.old --exclude work/bin {arguments}")
      == run_command(arguments)
  })
}

test "a folder can be excluded from a package that's named by itself" with scenarios {
  in_project(two_scripts, () => {
    write_file("work/ops/__main__.py", "")
    write_file("work/ops/old/fix.py", "def (\n")
    expect run_command("--exclude work/ops/old work/ops")
      == CommandResult { stdout: "ops/__main__.py (python -m ops.__main__): ok\n" }
  })
}

const no_entry_script = CommandResult {
  exit_code: 2,
  stderr: "import-rehearsal: found no entry script, so name one after the folder\n",
}

test "it's an error if every script is excluded" with scenarios {
  files = """
    ## ops/__init__.py
    ## scripts/deploy.py
    import ops
    """
  expect run_in(files, "--exclude {each("work/scripts", "work")} work") == no_entry_script
}

test "--exclude refuses what --path does, in the same words" with scenarios {
  in_project(two_scripts, () => {
    write_file("other/backup.py", "import os\n")
    (folder, message) = each(
      ("work/legcy", "\"work/legcy\": no such file or folder"),
      ("work/page.py", "\"work/page.py\": it isn't a folder"),
      ("other", "other isn't in the project"),
      (".", ". isn't in the project"),
    )
    expect run_command("{each("--exclude", "--path")} {folder} work{each("", " work/page.py")}")
      == CommandResult { exit_code: 2, stderr: "import-rehearsal: {message}\n" }
  })
}

test "--help describes --exclude" with scenarios {
  expect run_in("", "--help").stdout.contains("--exclude DIR  a folder whose files get no reports")
}

test "installed commands are still rehearsed beside an excluded folder" with scenarios {
  files = """
    ## pyproject.toml
    [project.scripts]
    ops = "ops.cli:main"
    ## ops/cli.py
    import argparse
    def up(args):
        import ops.db
    def main():
        parser = argparse.ArgumentParser()
        sub = parser.add_subparsers(required=True)
        sub.add_parser("up").set_defaults(func=up)
        args = parser.parse_args()
        args.func(args)
    ## ops/db.py
    URL = "db"
    ## ops/_vendor/__init__.py
    ## ops/_vendor/demo.py
    if __name__ == "__main__":
        raise RuntimeError("demo")
    """
  stdout = """
    ops (ops.cli:main): ok
      Load order: ops, ops.cli
    ops up (ops.cli:main): ok
      Load order: ops, ops.cli, ops.db

    """
  expect run_in(package_cycle + files, "--commands --order --exclude work/ops/_vendor work")
    == CommandResult { stdout }
}

test "an installed command is left out only if its module's file is excluded" with scenarios {
  files = """
    ## pyproject.toml
    [project.scripts]
    gone = "old:main"
    kept = "cli:main"
    retired = "old.cli:main"
    ## cli.py
    from old.shared import main
    ## old/shared.py
    def main(): pass
    ## old/cli.py
    print "retired"
    """
  stdout = """
    cli.py: ok
    gone (old:main): can't be rehearsed
      Can't read old: it isn't in the project
    kept (cli:main): ok

    """
  expect run_in(package_cycle + files, "--commands --exclude work/old work")
    == CommandResult { exit_code: 2, stdout }
}

test "an excluded pyproject.toml gets no report" with scenarios {
  files = "## pyproject.toml\n{each("[", "project.scripts.ops = 'malformed'")}"
  expect run_in(package_cycle + files, "--commands --exclude work work") == no_entry_script
}

test "an excluded folder that can't be listed only stops the scripts that import it"
    with scenarios {
  in_project(two_scripts, () => {
    write_file("work/old/locked/a.py", "")
    write_file("work/page.py", "{each("import old.locked.a", "from old import locked")}\n")
    main_host().edit_disk(disk => disk.denied = ["work/old/locked/a.py"])

    result = run_command("--exclude {each("work/old", "work/old/locked")} work")
    expect result.exit_code == 2 and result.stderr == ""
    expect result.stdout.starts_with("deploy.py: ok\npage.py: can't be rehearsed\n")
    expect result.stdout.ends_with("Can't read old/locked/__init__.py: access is denied\n")
  })
}

test "no script is ok if a folder that's searched can't be listed, even if it's excluded"
    with scenarios {
  in_project(two_scripts, () => {
    (folder, arguments) = each(
      ("work", "work"),
      ("work/src", "work"),
      ("work/lib", "--path work/lib work"),
      ("work/bin", "work work/bin/run.py"),
    )
    write_file("{folder}/run.py", "import helper\n")
    write_file("{folder}/helper.py", "")
    main_host().edit_disk(disk => disk.denied = ["{folder}/helper.py"])
    expect run_command("--exclude {folder} {arguments}") == CommandResult {
      exit_code: 2,
      stderr: "import-rehearsal: \"{folder}\": access is denied\n",
    }
  })
}

test "a condition on a comprehension is one that only a real run knows" with scenarios {
  files = """
    ## check.py
    hosts = \{h for h in ("web", "db")}
    if not hosts:
        raise ValueError("no hosts")
    import b
    ## ping.py
    import sys
    hosts = [h.strip() for h in sys.argv[1:]]
    if not hosts:
        sys.exit("no hosts")
    import a
    ## ports.py
    import sys
    ports = \{h: 22 for h in sys.argv[1:]}
    if ports:
        import a
    """
  stdout = """
    check.py: ok
    ping.py: broken cycle
      ping.py:5  __main__  import a
      a.py:1     a         import b
      b.py:1     b         from a import X
      ImportError: a is half-loaded, and hasn't defined X yet.
      Defined so far: nothing
      X is defined at a.py:2.
    ports.py: may break
      ports.py:4  __main__  import a
      a.py:1      a         import b
      b.py:1      b         from a import X
      ImportError: a is half-loaded, and hasn't defined X yet.
      Defined so far: nothing
      X is defined at a.py:2.
      Whether it happens depends on ports.py:3: if ports:

    """
  expect run_in(module_cycle + files, "work") == CommandResult { exit_code: 1, stdout }
}

test "a cycle only may break after a call that may have loaded one of its modules" with scenarios {
  files = """
    ## run.py
    def load():
        import b
    HOOKS = [load]
    for hook in HOOKS:
        hook()
    import a
    """
  stdout = """
    run.py: may break
      run.py:6  __main__  import a
      a.py:1    a         import b
      b.py:1    b         from a import X
      ImportError: a is half-loaded, and hasn't defined X yet.
      Defined so far: nothing
      X is defined at a.py:2.
      Whether it happens depends on run.py:5: hook()

    """
  expect run_in(module_cycle + files, "work work/run.py") == CommandResult { stdout }
}

test "a name that a kept function could supply isn't missing, and other cycles stay broken"
    with scenarios {
  files = """
    ## cfg.py
    ## name.py
    import cfg
    def load():
        cfg.DB = 1
    HOOKS = [load]
    for hook in HOOKS:
        hook()
    print(cfg.DB)
    ## other.py
    def unused():
        import b
    def load():
        import json
    HOOKS = [load]
    for hook in HOOKS:
        hook()
    import a
    """
  stdout = """
    name.py: ok
    other.py: broken cycle
      other.py:8  __main__  import a
      a.py:1      a         import b
      b.py:1      b         from a import X
      ImportError: a is half-loaded, and hasn't defined X yet.
      Defined so far: nothing
      X is defined at a.py:2.

    """
  expect run_in(module_cycle + files, "work work/name.py work/other.py")
    == CommandResult { exit_code: 1, stdout }
}

test "a parser reads the command line from a list that has been filled" with scenarios {
  files = """
    ## main.py
    import argparse, sys
    def sync(args):
        import a
    p = argparse.ArgumentParser()
    p.add_subparsers(required=True).add_parser("sync").set_defaults(func=sync)
    argv = []
    argv.extend(sys.argv[1:])
    args = p.parse_args(argv)
    args.func(args)
    """
  stdout = """
    main.py: ok
    main.py sync: broken cycle
      main.py:9  __main__         args.func(args)
      main.py:3  __main__.sync()  import a
      a.py:1     a                import b
      b.py:1     b                from a import X
      ImportError: a is half-loaded, and hasn't defined X yet.
      Defined so far: nothing
      X is defined at a.py:2.

    """
  expect run_in(module_cycle + files, "--commands work work/main.py")
    == CommandResult { exit_code: 1, stdout }
}

test "a package's folder of data files can be imported" with scenarios {
  files = """
    ## run.py
    import ops.static.css
    ## ops/__init__.py
    from . import job
    templates = None
    ## ops/job.py
    from ops import templates
    ## ops/templates/mail.html
    <p>Hello</p>
    ## ops/static/css/site.css
    p \{}
    """
  stdout = """
    run.py: ok
      Load order: __main__, ops, ops.job, ops.templates, ops.static, ops.static.css

    """
  expect run_in(files, "--order work work/run.py") == CommandResult { stdout }
}

test "a folder of data files hides neither a module nor a library" with scenarios {
  files = """
    ## run.py
    from click import echo
    from ops.sql import QUERY
    from ops import templates
    ## typo.py
    import ops.tempaltes
    ## click/notes.txt
    notes
    ## ops/__init__.py
    ## ops/sql.py
    QUERY = 1
    ## ops/sql/up.sql
    select 1;
    ## ops/templates/mail.html
    <p>Hello</p>
    """
  stdout = """
    run.py: ok
    typo.py: fails, but not because of a cycle
      typo.py:1  __main__  import ops.tempaltes
      ModuleNotFoundError: there's no module ops.tempaltes.

    """
  expect run_in(files, "work work/run.py work/typo.py") == CommandResult { exit_code: 1, stdout }
}

test "a cycle is blamed for a folder of data that its package has still to import" with scenarios {
  files = """
    ## run.py
    import ops
    ## ops/__init__.py
    import ops.job, ops.sql
    ## ops/job.py
    import ops
    ops.sql
    ## ops/sql/up.sql
    """
  expect run_in(files, "work work/run.py").stdout.starts_with("run.py: broken cycle\n")
}

test "a file with no dot is a script if uv runs it, or if it tests for __main__" with scenarios {
  files = """
    ## Makefile
    all:
    \tpython3 backup
    ## VERSION
    1.2
    ## backup
    if __name__ == "__main__":
        import b
    ## deploy
    #!/usr/bin/env -S uv run --script
    if __name__ == "__main__":
        import a
    ## status
    #!/usr/bin/env -S uv run --script
    import b
    ## wrap
    #!/bin/sh
    python3 - <<EOF
    if __name__ == "__main__":
        import a
    EOF
    """
  stdout = """
    backup: ok
    deploy: broken cycle
      deploy:3  __main__  import a
      a.py:1    a         import b
      b.py:1    b         from a import X
      ImportError: a is half-loaded, and hasn't defined X yet.
      Defined so far: nothing
      X is defined at a.py:2.
    status: ok

    """
  expect run_in(module_cycle + files, "work") == CommandResult { exit_code: 1, stdout }
}

test "a test for __main__ counts inside a function too" with scenarios {
  files = """
    ## main.py
    print(1)
    ## ops/__init__.py
    ## ops/job.py
    def init():
        if __name__ == "__main__":
            import a
    init()
    """
  stdout = """
    main.py: ok
    ops/job.py (python -m ops.job): broken cycle
      ops/job.py:4  __main__         init()
      ops/job.py:3  __main__.init()  import a
      a.py:1        a                import b
      b.py:1        b                from a import X
      ImportError: a is half-loaded, and hasn't defined X yet.
      Defined so far: nothing
      X is defined at a.py:2.

    """
  expect run_in(module_cycle + files, "work") == CommandResult { exit_code: 1, stdout }
}

table Shebang     | line: Str                           | is_python: Bool {
  absent          | ""                                  | false
  python          | "#!/usr/bin/python3 -u"             | true
  uv              | "#!/usr/bin/env -S uv run --script" | true
  uv_by_path      | "#!/opt/bin/uv run"                 | true
  uv_with_options | "#!/usr/bin/env -S uv --quiet  run" | true
  shell           | "#!/bin/sh"                         | false
  other_runner    | "#!/usr/bin/env -S luv run"         | false
}

table Contents | text: Str                                     | is_valid: Bool        | has_test: Bool {
  plain        | "x = 1"                                       | true                  | false
  mention      | "x = '__main__'  # __name__ == '__main__'"    | true                  | false
  at_top       | "if __name__ == '__main__': pass"             | true                  | true
  in_function  | "def f():\n  if __name__ == '__main__': pass" | true                  | true
  of_parameter | "def f(name): return name == '__main__'"      | true                  | true
  of_another   | "def f(cls): return cls.__module__ == '__main__'" | true              | false
  in_class     | "class C: x = '__main__' == __name__"         | true                  | true
  in_lambda    | "f = lambda: [__name__ in ['__main__'] for _ in 'x']" | true          | true
  in_match     | "match __name__:\n  case '__main__': pass"    | true                  | true
  shell        | "python3 <<EOF\nif __name__ == '__main__': pass\nEOF\nexit 0" | false | true
}

test "a package's file is a script just if its shebang or its test for __main__ says so"
    with scenarios {
  var files = "## ops/__init__.py\n", expected = List<Text>()
  for shebang in Shebang.all {
    for contents in Contents.all {
      for extension in ["", ".py", ".txt"] {
        path = "ops/{shebang.name}_{contents.name}{extension}"
        files.add("## {path}\n{shebang.line}\n{contents.text}\n")
        is_script = shebang.is_python
          or (if contents.is_valid { contents.has_test } else { extension == ".py" })
        if is_script and extension != ".txt" { expected.push(path) }
      }
    }
  }

  headlines =
    run_in(files, "--direct work").stdout.lines().filter(line => not line.starts_with(" "))
  expect headlines.map(line => copy line.cut(':').0) == expected.sorted()
}
