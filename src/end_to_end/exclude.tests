// The folders that --exclude leaves out.
import server/scenarios { CommandResult, main_host, run_command, write_file }
import ./runs { in_project, in_src, package_cycle, run_in, two_scripts }

test "excluded folders get no reports, even for files that can't be parsed" with scenarios {
  files = """
    ## deploy.py
    import ops.alerts
    ## ops/__init__.py
    ## ops/alerts.py
    LEVEL = 1
    ## legacy/backup.py
    print "backing up"
    ## vendor/rich/__init__.py
    ## vendor/rich/__main__.py
    from rich.markdown import Markdown
    """
  expect run_in(files, "--exclude work/legacy --exclude work/vendor work")
    == CommandResult { stdout: "deploy.py: ok\n" }
}

test "--exclude names one folder, however it's written, and no pattern" with scenarios {
  files = """
    ## old/run.py
    import ops.jobs
    ## old/deep/fix.py
    def (
    ## older/run.py
    import ops.jobs
    ## old.py
    import ops
    ## tools/old/run.py
    import ops
    """
  stdout = """
    old.py: ok
    older/run.py: broken cycle
      older/run.py:1   __main__    import ops.jobs
      ops/jobs.py:1    ops.jobs    from ops import alerts
      ops/alerts.py:2  ops.alerts  class PageOnCall(jobs.Job): pass
      AttributeError: ops.jobs is half-loaded, and hasn't defined Job yet.
      Defined so far: nothing
      Job is defined at ops/jobs.py:2.
    tools/old/run.py: ok

    """
  folder = each("work/old", "./work/old/", "work/older/../old")
  expect run_in(package_cycle + files, "--exclude {folder} work")
    == CommandResult { exit_code: 1, stdout }
}

test "--exclude refuses what --path does, in the same words" with scenarios {
  in_project(two_scripts, () => {
    write_file("other/backup.py", "import os\n")
    (folder, message) = each(
      ("work/legcy", "\"work/legcy\": no such file or folder"),
      ("work/page.py", "\"work/page.py\": it isn't a folder"),
      ("other", "other isn't in the project"),
      (".", ". isn't in the project"),
    )
    expect run_command("{each("--exclude", "--path")} {folder} work{each("", " work/page.py")}")
      == CommandResult { exit_code: 2, stderr: "import-rehearsal: {message}\n" }
  })
}

test "--help describes --exclude" with scenarios {
  expect run_in("", "--help").stdout.contains("--exclude DIR  a folder whose files get no reports")
}

test "a script that's named is rehearsed, though it's in an excluded folder" with scenarios {
  files = """
    ## legacy/nightly.py
    import ops.jobs
    ## legacy/backup.py
    print "backing up"
    ## deploy.py
    import ops
    """
  stdout = """
    legacy/nightly.py: broken cycle
      legacy/nightly.py:1  __main__    import ops.jobs
      ops/jobs.py:1        ops.jobs    from ops import alerts
      ops/alerts.py:2      ops.alerts  class PageOnCall(jobs.Job): pass
      AttributeError: ops.jobs is half-loaded, and hasn't defined Job yet.
      Defined so far: nothing
      Job is defined at ops/jobs.py:2.

    """
  expect run_in(package_cycle + files, "--exclude work/legacy work work/legacy/nightly.py")
    == CommandResult { exit_code: 1, stdout }
}

test "what excluded files import has no say in the scripts, or in whether src is searched"
    with scenarios {
  files = """
    ## run.py
    import ops.jobs
    ## seed.py
    ROWS = []
    ## tests/test_ops.py
    import src.ops
    import seed
    """
  stdout = """
    run.py: broken cycle
      run.py:1             __main__    import ops.jobs
      src/ops/jobs.py:1    ops.jobs    from ops import alerts
      src/ops/alerts.py:2  ops.alerts  class PageOnCall(jobs.Job): pass
      AttributeError: ops.jobs is half-loaded, and hasn't defined Job yet.
      Defined so far: nothing
      Job is defined at src/ops/jobs.py:2.
    seed.py: ok

    """
  expect run_in(in_src(package_cycle) + files, "--exclude work/tests work")
    == CommandResult { exit_code: 1, stdout }
  expect run_in(
    in_src(package_cycle) + files,
    "--exclude work/tests work work/run.py work/seed.py",
  ).stdout == stdout
}

test "a script still loads the excluded files that it imports" with scenarios {
  (files, exit_code) = each(
    ("## run.py\nimport ops.jobs\n", 1),
    ("## run.py\nimport ops.retired\n## ops/retired.py\nprint 1\n", 2),
  )
  whole = run_in(package_cycle + files, "--order work work/run.py")
  expect whole.exit_code == exit_code
  expect run_in(package_cycle + files, "--order --exclude work/ops work") == whole
}

test "a folder can be both searched and excluded" with scenarios {
  files = "## run.py\nimport six\n## vendor/six.py\nif __name__ == '__main__': pass\n"
  expect run_in(
    package_cycle + files,
    "--order --direct --path work/vendor --exclude work/vendor work",
  ) == CommandResult { stdout: "run.py: ok\n  Load order: __main__, six\n" }
}

test "excluding a folder doesn't get it read" with scenarios {
  in_project(two_scripts, () => {
    write_file("work/.old/helper.py", "def (\n")
    write_file("work/bin/helper.py", "def (\n")
    write_file("work/bin/run.py", "import helper\n")
    write_file("work/page.py", "import helper\n")
    arguments = each("work work/page.py", "work/ops work/bin/run.py")
    expect run_command("--exclude work/.old --exclude work/bin {arguments}")
      == run_command(arguments)
  })
}

test "a folder can be excluded from a package that's named by itself" with scenarios {
  in_project(two_scripts, () => {
    write_file("work/ops/__main__.py", "")
    write_file("work/ops/old/fix.py", "def (\n")
    expect run_command("--exclude work/ops/old work/ops")
      == CommandResult { stdout: "ops/__main__.py (python -m ops.__main__): ok\n" }
  })
}

const no_entry_script = CommandResult {
  exit_code: 2,
  stderr: "import-rehearsal: found no entry script, so name one after the folder\n",
}

test "it's an error if every script is excluded" with scenarios {
  files = """
    ## ops/__init__.py
    ## scripts/deploy.py
    import ops
    """
  expect run_in(files, "--exclude {each("work/scripts", "work")} work") == no_entry_script
}

test "installed commands are still rehearsed beside an excluded folder" with scenarios {
  files = """
    ## pyproject.toml
    [project.scripts]
    ops = "ops.cli:main"
    ## ops/cli.py
    import argparse
    def up(args):
        import ops.db
    def main():
        parser = argparse.ArgumentParser()
        sub = parser.add_subparsers(required=True)
        sub.add_parser("up").set_defaults(func=up)
        args = parser.parse_args()
        args.func(args)
    ## ops/db.py
    URL = "db"
    ## ops/_vendor/__init__.py
    ## ops/_vendor/demo.py
    if __name__ == "__main__":
        raise RuntimeError("demo")
    """
  stdout = """
    ops (ops.cli:main): ok
      Load order: ops, ops.cli
    ops up (ops.cli:main): ok
      Load order: ops, ops.cli, ops.db

    """
  expect run_in(package_cycle + files, "--commands --order --exclude work/ops/_vendor work")
    == CommandResult { stdout }
}

test "an installed command is left out only if its module's file is excluded" with scenarios {
  files = """
    ## pyproject.toml
    [project.scripts]
    gone = "old:main"
    kept = "cli:main"
    retired = "old.cli:main"
    ## cli.py
    from old.shared import main
    ## old/shared.py
    def main(): pass
    ## old/cli.py
    print "retired"
    """
  stdout = """
    cli.py: ok
    gone (old:main): can't be rehearsed
      Can't read old: it isn't in the project
    kept (cli:main): ok

    """
  expect run_in(package_cycle + files, "--commands --exclude work/old work")
    == CommandResult { exit_code: 2, stdout }
}

test "an excluded pyproject.toml gets no report" with scenarios {
  files = "## pyproject.toml\n{each("[", "project.scripts.ops = 'malformed'")}"
  expect run_in(package_cycle + files, "--commands --exclude work work") == no_entry_script
}

test "an excluded folder that can't be listed only stops the scripts that import it"
    with scenarios {
  in_project(two_scripts, () => {
    write_file("work/old/locked/a.py", "")
    write_file("work/page.py", "{each("import old.locked.a", "from old import locked")}\n")
    main_host().edit_disk(disk => disk.denied = ["work/old/locked/a.py"])

    result = run_command("--exclude {each("work/old", "work/old/locked")} work")
    expect result.exit_code == 2 and result.stderr == ""
    expect result.stdout.starts_with("deploy.py: ok\npage.py: can't be rehearsed\n")
    expect result.stdout.ends_with("Can't read old/locked/__init__.py: access is denied\n")
  })
}

test "no script is ok if a folder that's searched can't be listed, even if it's excluded"
    with scenarios {
  in_project(two_scripts, () => {
    (folder, arguments) = each(
      ("work", "work"),
      ("work/src", "work"),
      ("work/lib", "--path work/lib work"),
      ("work/bin", "work work/bin/run.py"),
    )
    write_file("{folder}/run.py", "import helper\n")
    write_file("{folder}/helper.py", "")
    main_host().edit_disk(disk => disk.denied = ["{folder}/helper.py"])
    expect run_command("--exclude {folder} {arguments}") == CommandResult {
      exit_code: 2,
      stderr: "import-rehearsal: \"{folder}\": access is denied\n",
    }
  })
}
