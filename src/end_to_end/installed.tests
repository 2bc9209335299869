// The reports that --commands gives on the commands that pyproject.toml installs.
import server/scenarios { CommandResult }
import ./runs { in_src, package_cycle, run_in }

test "installed commands are rehearsed after the scripts" with scenarios {
  files = """
    ## pyproject.toml
    [project]
    name = "ops"
    version = "1.0"

    [project.scripts]
    ops-old = "ops.cli:old_main"
    ops = "ops.cli:main"
    ## src/ops/cli.py
    import argparse
    def main():
        parser = argparse.ArgumentParser()
        parser.add_subparsers(dest="command").add_parser("nightly")
        if parser.parse_args().command is None:
            return
        import ops.jobs
    if __name__ == "__main__":
        import ops.alerts
        main()
    """
  stdout = """
    src/ops/cli.py (python -m ops.cli): ok
    src/ops/cli.py nightly (python -m ops.cli): ok
    ops (ops.cli:main): ok
    ops nightly (ops.cli:main): broken cycle
      src/ops/cli.py:7     ops.cli.main()  import ops.jobs
      src/ops/jobs.py:1    ops.jobs        from ops import alerts
      src/ops/alerts.py:2  ops.alerts      class PageOnCall(jobs.Job): pass
      AttributeError: ops.jobs is half-loaded, and hasn't defined Job yet.
      Defined so far: nothing
      Job is defined at src/ops/jobs.py:2.
    ops-old (ops.cli:old_main): fails, but not because of a cycle
      ImportError: ops.cli has no name old_main at this point.

    """
  expect run_in(in_src(package_cycle) + files, "--commands work")
    == CommandResult { exit_code: 1, stdout }
}

test "pyproject.toml is only read for --commands, and if no script is named" with scenarios {
  files = "## run.py\n## pyproject.toml\n{each("[", "project = 1", "project.scripts = 'ops'")}"
  expect run_in(package_cycle + files, each("work", "--commands work work/run.py"))
    == CommandResult { stdout: "run.py: ok\n" }
  expect run_in(package_cycle + files, "--commands work").exit_code == 2
}

test "a pyproject.toml that can't be parsed gets one report" with scenarios {
  files = """
    ## pyproject.toml
    [project.scripts
    ops = "ops.cli:main"
    ## run.py
    import ops.alerts
    """
  stdout = """
    run.py: ok
    pyproject.toml: can't be rehearsed
      Can't read pyproject.toml: it isn't valid TOML

    """
  expect run_in(package_cycle + files, "--commands work") == CommandResult { exit_code: 2, stdout }
}

fn run_installed(entry: Str, code: Str, options: Str = "") -> CommandResult {
  files = "## pyproject.toml\n[project.scripts]\nops = {entry}\n## ops/cli.py\n{code}"
  run_in(package_cycle + files, "--commands {options}work")
}

test "an installed command's module is imported by its name, and its function is called"
    with scenarios {
  code = "def main(on=True):\n  if on: import ops.alerts\nclass App:\n  run = staticmethod(main)\n"
  reference = each("ops.cli:main", "ops.cli : App.run [color]")
  expect run_installed("'{reference}'", code, "--order ") == CommandResult {
    stdout: "ops ({reference}): ok\n  Load order: ops, ops.cli, ops.alerts, ops.jobs\n",
  }
}

test "an installed click group has its subcommands" with scenarios {
  code =
    "import click\n@click.group()\ndef cli(): pass\n@cli.command()\ndef run(): import ops.jobs\n"
  expect run_installed("'ops.cli:cli'", code).stdout.starts_with(
    "ops (ops.cli:cli): ok\nops run (ops.cli:cli): broken cycle\n  ops/cli.py:5     ops.cli.run()"
  )
}

test "an installed command can be something of a library's" with scenarios {
  reference = "ops.cli:{each("main", "sys.exit", "sys.modules", "sys._getframe")}"
  expect run_installed("'{reference}'", "import sys\nmain = {each("globals", "super", "exec")}")
    == CommandResult { stdout: "ops ({reference}): ok\n" }
}

test "an installed command's own folder isn't searched, though --path is" with scenarios {
  code = "def main(): import jobs\n"
  expect run_installed("'ops.cli:main'", code).stdout.contains("jobs was taken for a library")
  expect run_installed("'cli:main'", code, "--order --path work/ops ").stdout
    .ends_with("ops (cli:main): ok\n  Load order: cli, jobs, ops, ops.alerts, ops.jobs\n")
}

test "an entry that's malformed can't be rehearsed" with scenarios {
  malformed =
    each("ops.cli", "ops.cli:", ":main", ".cli:main", "ops.cli:main()", "ops.cli:a..b", "")
  expect run_installed("'{malformed}'", "") == CommandResult {
    exit_code: 2,
    stdout: "ops ({malformed}): can't be rehearsed\n  Can't read pyproject.toml: this entry isn't of the form module:function\n",
  }
}

test "an entry whose module isn't in the project, or can't be read, can't be rehearsed"
    with scenarios {
  module = each("ops.gone", "json", "gone.cli")
  expect run_installed("'{module}:main'", "") == CommandResult {
    exit_code: 2,
    stdout: "ops ({module}:main): can't be rehearsed\n  Can't read {module}: it isn't in the project\n",
  }

  expect run_installed("3", "").exit_code == 2
  expect run_installed("'ops.cli:main'", "def (").stdout.ends_with(
    "ops (ops.cli:main): can't be rehearsed\n  Can't read ops/cli.py: line 1: invalid syntax\n"
  )
}

test "a risk can depend on the launcher's import of an extension module" with scenarios {
  files = """
    ## pyproject.toml
    project.scripts.fast = 'p.q.fast:main'
    ## p/__init__.py
    try: import p.q
    except AttributeError: pass
    ## p/q/__init__.py
    import ops.jobs
    ## p/q/fast.so

    """
  result = run_in(package_cycle + files, "--commands work")
  expect result.exit_code == 0 and result.stdout.starts_with("fast (p.q.fast:main): may break\n")
}
