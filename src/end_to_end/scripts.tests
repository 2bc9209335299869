// Which files are scripts, and how they're started.
import server/scenarios { CommandResult, run_command, write_file }
import ./runs { in_project, module_cycle, run_in, two_scripts }

test "with no script named, each one that's found is rehearsed" with scenarios {
  in_project(two_scripts, () => {
    write_file("work/bin/backup", "#!/usr/bin/python3\nimport ops\n")
    write_file("work/bin/restore", "#!/bin/sh\npython3 backup\n")
    for skipped in [".cache", "env", "node_modules"] { write_file("work/{skipped}/x.py", "def (") }
    write_file("work/env/pyvenv.cfg", "")
    expect run_command("work")
      == CommandResult { stdout: "bin/backup: ok\ndeploy.py: ok\npage.py: ok\n" }

    result = run_command("work/ops")
    expect result.exit_code == 2 and result.stderr.contains("found no entry script")
  })
}

test "a script in a package is started by python -m, unless it's started directly" with scenarios {
  in_project(two_scripts, () => {
    expect run_command("work work/ops/alerts.py").stdout
      == "ops/alerts.py (python -m ops.alerts): ok\n"
    expect run_command("--direct work work/ops/alerts.py").stdout.contains("has no package")
  })
}

test "a file with no dot is a script if uv runs it, or if it tests for __main__" with scenarios {
  files = """
    ## Makefile
    all:
    \tpython3 backup
    ## VERSION
    1.2
    ## backup
    if __name__ == "__main__":
        import b
    ## deploy
    #!/usr/bin/env -S uv run --script
    if __name__ == "__main__":
        import a
    ## status
    #!/usr/bin/env -S uv run --script
    import b
    ## wrap
    #!/bin/sh
    python3 - <<EOF
    if __name__ == "__main__":
        import a
    EOF
    """
  stdout = """
    backup: ok
    deploy: broken cycle
      deploy:3  __main__  import a
      a.py:1    a         import b
      b.py:1    b         from a import X
      ImportError: a is half-loaded, and hasn't defined X yet.
      Defined so far: nothing
      X is defined at a.py:2.
    status: ok

    """
  expect run_in(module_cycle + files, "work") == CommandResult { exit_code: 1, stdout }
}

test "a test for __main__ counts inside a function too" with scenarios {
  files = """
    ## main.py
    print(1)
    ## ops/__init__.py
    ## ops/job.py
    def init():
        if __name__ == "__main__":
            import a
    init()
    """
  stdout = """
    main.py: ok
    ops/job.py (python -m ops.job): broken cycle
      ops/job.py:4  __main__         init()
      ops/job.py:3  __main__.init()  import a
      a.py:1        a                import b
      b.py:1        b                from a import X
      ImportError: a is half-loaded, and hasn't defined X yet.
      Defined so far: nothing
      X is defined at a.py:2.

    """
  expect run_in(module_cycle + files, "work") == CommandResult { exit_code: 1, stdout }
}

table Shebang     | line: Str                           | is_python: Bool {
  absent          | ""                                  | false
  python          | "#!/usr/bin/python3 -u"             | true
  uv              | "#!/usr/bin/env -S uv run --script" | true
  uv_by_path      | "#!/opt/bin/uv run"                 | true
  uv_with_options | "#!/usr/bin/env -S uv --quiet  run" | true
  shell           | "#!/bin/sh"                         | false
  other_runner    | "#!/usr/bin/env -S luv run"         | false
}

table Contents | text: Str                                     | is_valid: Bool        | has_test: Bool {
  plain        | "x = 1"                                       | true                  | false
  mention      | "x = '__main__'  # __name__ == '__main__'"    | true                  | false
  at_top       | "if __name__ == '__main__': pass"             | true                  | true
  in_function  | "def f():\n  if __name__ == '__main__': pass" | true                  | true
  of_parameter | "def f(name): return name == '__main__'"      | true                  | true
  of_another   | "def f(cls): return cls.__module__ == '__main__'" | true              | false
  in_class     | "class C: x = '__main__' == __name__"         | true                  | true
  in_lambda    | "f = lambda: [__name__ in ['__main__'] for _ in 'x']" | true          | true
  in_match     | "match __name__:\n  case '__main__': pass"    | true                  | true
  shell        | "python3 <<EOF\nif __name__ == '__main__': pass\nEOF\nexit 0" | false | true
}

test "a package's file is a script just if its shebang or its test for __main__ says so"
    with scenarios {
  var files = "## ops/__init__.py\n", expected = List<Text>()
  for shebang in Shebang.all {
    for contents in Contents.all {
      for extension in ["", ".py", ".txt"] {
        path = "ops/{shebang.name}_{contents.name}{extension}"
        files.add("## {path}\n{shebang.line}\n{contents.text}\n")
        is_script = shebang.is_python
          or (if contents.is_valid { contents.has_test } else { extension == ".py" })
        if is_script and extension != ".txt" { expected.push(path) }
      }
    }
  }

  headlines =
    run_in(files, "--direct work").stdout.lines().filter(line => not line.starts_with(" "))
  expect headlines.map(line => copy line.cut(':').0) == expected.sorted()
}
