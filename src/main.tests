// The verdicts, the exit codes and the arguments. Like those in end_to_end/, these tests run the
// real main on a simulated machine.
import server/scenarios { CommandResult, main_host, run_command, write_file }
import ./end_to_end/runs { break_cycle, in_project, module_cycle, run_in, two_scripts }

test "each script gets success or its stack" with scenarios {
  in_project(two_scripts, () => {
    expect run_command("work work/page.py") == CommandResult { stdout: "page.py: ok\n" }

    break_cycle()
    stdout = """
      page.py: broken cycle
        page.py:1        __main__    import ops.jobs
        ops/jobs.py:2    ops.jobs    from .alerts import LEVEL
        ops/alerts.py:2  ops.alerts  from .jobs import QUEUE
        ImportError: ops.jobs is half-loaded, and hasn't defined QUEUE yet.
        Defined so far: os
        QUEUE is defined at ops/jobs.py:3.
      deploy.py: ok

      """
    expect run_command("work work/page.py work/deploy.py") == CommandResult { exit_code: 1, stdout }
  })
}

test "a risk names what it depends on, and doesn't change the exit code" with scenarios {
  in_project(two_scripts, () => {
    break_cycle()
    write_file("work/page.py", "import sys\nif sys.argv[1:]:\n  import ops.jobs\n")
    result = run_command("work work/page.py")
    expect result.exit_code == 0 and result.stdout.starts_with("page.py: may break\n  page.py:3 ")
    expect result.stdout.ends_with("  Whether it happens depends on page.py:2: if sys.argv[1:]:\n")
  })
}

test "a caught error and a computed import are noted, and an uncaught exception fails"
    with scenarios {
  files = """
    ## caught.py
    try:
        import a
    except ImportError:
        a = None
    ## computed.py
    import importlib, sys
    importlib.import_module(sys.argv[1])
    import a
    ## retired.py
    def main():
        raise RuntimeError("retired")
    main()
    import a
    """
  stdout = """
    caught.py: ok
      Note: caught.py:3: this catches the error from using a.X too early.
    computed.py: may break
      computed.py:3  __main__  import a
      a.py:1         a         import b
      b.py:1         b         from a import X
      ImportError: a is half-loaded, and hasn't defined X yet.
      Defined so far: nothing
      X is defined at a.py:2.
      Whether it happens depends on computed.py:2: importlib.import_module(sys.argv[1])
      Note: computed.py:2: only a real run can tell what this imports. What follows isn't certain.
    retired.py: fails, but not because of a cycle
      retired.py:3  __main__         main()
      retired.py:2  __main__.main()  raise RuntimeError("retired")
      Nothing catches this exception.

    """
  expect run_in(module_cycle + files, "work") == CommandResult { exit_code: 1, stdout }
}

test "--order shows the first order of loading, though it's another that may break" with scenarios {
  files = """
    ## run.py
    import os
    if os.environ.get("WARM"):
        import b
    import a
    """
  stdout = """
    run.py: may break
      run.py:4  __main__  import a
      a.py:1    a         import b
      b.py:1    b         from a import X
      ImportError: a is half-loaded, and hasn't defined X yet.
      Defined so far: nothing
      X is defined at a.py:2.
      Whether it happens depends on run.py:2: if os.environ.get("WARM"):
      Load order: __main__, b, a

    """
  expect run_in(module_cycle + files, "--order work work/run.py") == CommandResult { stdout }
}

test "a file that doesn't parse is never ok" with scenarios {
  in_project(two_scripts, () => {
    write_file("work/ops/alerts.py", "def (\n")
    write_file("work/deploy.py", "import ops.alerts  # \u{1b}[2J\n")
    stdout = """
      deploy.py: can't be rehearsed
        deploy.py:1  __main__  import ops.alerts  #  [2J
        Can't read ops/alerts.py: line 1: invalid syntax

      """
    expect run_command("work work/deploy.py") == CommandResult { exit_code: 2, stdout }
  })
}

test "no script is ok if a folder can't be listed" with scenarios {
  in_project(two_scripts, () => {
    main_host().edit_disk(disk => disk.denied = ["work/ops/alerts.py"])
    expect run_command("work work/deploy.py") == CommandResult {
      exit_code: 2,
      stderr: "import-rehearsal: \"work/ops\": access is denied\n",
    }
  })
}

test "a script isn't ok if an uncertain exception kept the rest from being rehearsed"
    with scenarios {
  in_project(two_scripts, () => {
    write_file("work/ops/alerts.py", "def (\n")
    write_file(
      "work/deploy.py",
      "ON = False\n__import__(input())\nif not ON: raise KeyError\nimport ops.alerts\n",
    )
    stdout = """
      deploy.py: can't be rehearsed
        deploy.py:3  __main__  if not ON: raise KeyError
        It may stop at this exception, so the rest wasn't rehearsed.
        Note: deploy.py:2: only a real run can tell what this imports. What follows isn't certain.

      """
    expect run_command("work work/deploy.py") == CommandResult { exit_code: 2, stdout }
  })
}

test "a comment that isn't UTF-8 only stops a script that's started by its path" with scenarios {
  in_project(two_scripts, () => {
    write_file("work/ops/alerts.py", concat(["# caf", [0xe9], "\nLEVEL = 1"]))
    expect run_command("work") == CommandResult { stdout: "deploy.py: ok\npage.py: ok\n" }
    expect run_command("work work/ops/alerts.py").exit_code == 0

    stdout = """
      ops/alerts.py: can't be rehearsed
        Can't read ops/alerts.py: invalid or missing encoding declaration

      """
    expect run_command("--direct work work/ops/alerts.py") == CommandResult { exit_code: 2, stdout }
  })
}

test "wrong arguments are refused" with scenarios {
  in_project(two_scripts, () => {
    write_file("other.py", "")
    expect run_command("work other.py")
      == CommandResult { exit_code: 2, stderr: "import-rehearsal: other.py isn't in the project\n" }
    expect run_command("nowhere") == CommandResult {
      exit_code: 2,
      stderr: "import-rehearsal: \"nowhere\": no such file or folder\n",
    }

    expect run_command("work work/none.py").exit_code == 2
    expect run_command("").exit_code == 2
  })
}
