// Which folders are read, and where an import is looked for.
import server/scenarios { CommandResult, run_command, write_file }
import ./runs { break_cycle, in_project, run_in, two_scripts }

test "a package can be named by itself, with a script beside it" with scenarios {
  in_project(two_scripts, () => {
    expect run_command("--order work/ops work/page.py").stdout
      == "page.py: ok\n  Load order: __main__, ops, ops.jobs, ops.alerts\n"
  })
}

test "--path adds a folder, and an extension module has any name" with scenarios {
  in_project(two_scripts, () => {
    write_file("work/lib/util.py", "from ops.fast import anything\n")
    write_file("work/ops/fast.cpython-311-x86_64-linux-gnu.so", "")
    write_file("work/run", "import util\n")
    expect run_command("work work/run").stdout
      .contains("util was taken for a library. If it's the one in lib,")
    expect run_command("--order --path work/lib work work/run").stdout
      == "run: ok\n  Load order: __main__, util, ops, ops.fast\n"
  })
}

test "--direct searches the script's own folder first, and then --path" with scenarios {
  files = """
    ## ops/__init__.py
    ## ops/run.py
    import helper
    ## ops/helper.py
    import util
    ## lib/util.py
    import a
    ## lib/helper.py
    def (
    ## lib/a.py
    import b
    X = 1
    ## lib/b.py
    from a import X
    """
  stdout = """
    ops/run.py: broken cycle
      ops/run.py:1     __main__  import helper
      ops/helper.py:1  helper    import util
      lib/util.py:1    util      import a
      lib/a.py:1       a         import b
      lib/b.py:1       b         from a import X
      ImportError: a is half-loaded, and hasn't defined X yet.
      Defined so far: nothing
      X is defined at lib/a.py:2.
      Load order: __main__, helper, util, a, b

    """
  expect run_in(files, "--direct --order --path work/lib work work/ops/run.py")
    == CommandResult { exit_code: 1, stdout }
}

test "a --path that's beside the named package is read" with scenarios {
  in_project(two_scripts, () => {
    write_file("work/lib/util.py", "def (\n")
    write_file("work/page.py", "import util\n")
    result = run_command("--path work/lib work/ops work/page.py")
    expect result.exit_code == 2 and result.stdout.contains("Can't read lib/util.py")
  })
}

test "naming the package gives the project's report, wherever --path is" with scenarios {
  in_project(two_scripts, () => {
    folder = each("work", "work/lib", "work/lib/deep", "work/.lib", "work/ops/vendor")
    write_file("{folder}/{each("util", "util/__init__")}.py", "import ops.jobs\n")
    write_file("work/page.py", "import util\n")
    break_cycle()

    whole = run_command("--order --path {folder} work work/page.py")
    expect whole.exit_code == 1
    expect run_command("--order --path {folder} work/ops work/page.py") == whole
  })
}

test "a hidden folder is read if a script or --path names it" with scenarios {
  in_project(two_scripts, () => {
    write_file("work/.ci/bin/run.py", "import helper\n")
    write_file("work/.ci/bin/helper.py", "def (\n")
    write_file("work/page.py", "import helper\n")
    result = run_command(each("work work/.ci/bin/run.py", "--path work/.ci/bin work work/page.py"))
    expect result.exit_code == 2 and result.stdout.contains("Can't read .ci/bin/helper.py")
  })
}

test "a stray initializer at the top doesn't hide the whole project without a word" with scenarios {
  in_project(two_scripts, () => {
    write_file("work/__init__.py", "")
    expect run_command("work work/page.py").stdout
      .contains("ops was taken for a library. If it's the one in work,")
  })
}

test "src isn't searched if the project imports it as a package" with scenarios {
  files = """
    ## run.py
    from src.yaml import read
    read("a: 1")
    ## src/__init__.py
    ## src/yaml.py
    from yaml import safe_load

    def read(text):
        return safe_load(text)
    """
  stdout = """
    run.py: ok
      Note: src/yaml.py:1: yaml was taken for a library. If it's the one in src, name that folder with --path.

    """
  expect run_in(files, "work work/run.py") == CommandResult { stdout }
}

test "src is searched if nothing imports it, though it has an initializer" with scenarios {
  files = """
    ## run.py
    import a
    ## src/__init__.py
    ## src/a.py
    import b
    X = 1
    ## src/b.py
    from a import X
    """
  stdout = """
    run.py: broken cycle
      run.py:1    __main__  import a
      src/a.py:1  a         import b
      src/b.py:1  b         from a import X
      ImportError: a is half-loaded, and hasn't defined X yet.
      Defined so far: nothing
      X is defined at src/a.py:2.

    """
  expect run_in(files, "work work/run.py") == CommandResult { exit_code: 1, stdout }
}

test "a script says so if the files beside it weren't read" with scenarios {
  files = """
    ## run.py
    import json, ops
    import common
    import yaml
    ## common.py
    from ops import jobs
    ## ops/__init__.py
    ## ops/jobs.py
    from ops import alerts
    class Job: pass
    ## ops/alerts.py
    from ops.jobs import Job
    """
  stdout = """
    run.py: ok
      Note: run.py:2: common was taken for a library. Files beside run.py weren't read, so name their folder with --path.

    """
  expect run_in(files, "work/ops work/run.py") == CommandResult { stdout }
}

test "a script's neighbor is loaded or else noted, whatever is named" with scenarios {
  in_project(two_scripts, () => {
    folder = each("work", "work/bin", "work/.ci/bin", "work/opsx", "work/ops/bin")
    write_file("{folder}/run.py", "import os, ops\nimport common, yaml\n")
    write_file("{folder}/common.py", "")
    write_file("work/lib/other.py", "")
    named = each("work", "work/ops", "work/ops --path work/lib", "work/ops --path {folder}")

    // The script is given twice, since each rehearsal has its own note.
    stdout = run_command("--order {named} {folder}/run.py {folder}/run.py").stdout
    script = "{folder}/run.py".trim_prefix("work/")
    note = "{script}:2: common was taken for a library. Files beside {script} weren't read"
    notes = if stdout.contains("ops, common\n") { 0 } else { 2 }
    expect stdout.count(note) == notes and stdout.count("weren't read") == notes
  })
}

test "the note on unread files goes to the first import that may be one of them" with scenarios {
  in_project(two_scripts, () => {
    (code, noted) = each(
      ("import ops.jobs, later", "ops/jobs.py:1: yaml"),
      ("import os.path, __main__\nimport yaml.parser", "page.py:2: yaml"),
      ("if input(): import ops.typo\n__import__('yaml')", "page.py:2: yaml"),
      ("import space.named\nimport space.unread", "page.py:2: space.unread"),
      ("from space import named, unread", "page.py:1: space.unread"),
    )
    write_file("work/ops/jobs.py", "import yaml\n")
    write_file("work/space/named.py", "")
    write_file("work/page.py", code)
    expect run_command("work/ops work/page.py work/space/named.py").stdout == """
      page.py: ok
        Note: {noted} was taken for a library. Files beside page.py weren't read, so name their folder with --path.
      space/named.py: ok

      """
  })
}

test "a package's folder of data files can be imported" with scenarios {
  files = """
    ## run.py
    import ops.static.css
    ## ops/__init__.py
    from . import job
    templates = None
    ## ops/job.py
    from ops import templates
    ## ops/templates/mail.html
    <p>Hello</p>
    ## ops/static/css/site.css
    p \{}
    """
  stdout = """
    run.py: ok
      Load order: __main__, ops, ops.job, ops.templates, ops.static, ops.static.css

    """
  expect run_in(files, "--order work work/run.py") == CommandResult { stdout }
}

test "a folder of data files hides neither a module nor a library" with scenarios {
  files = """
    ## run.py
    from click import echo
    from ops.sql import QUERY
    from ops import templates
    ## typo.py
    import ops.tempaltes
    ## click/notes.txt
    notes
    ## ops/__init__.py
    ## ops/sql.py
    QUERY = 1
    ## ops/sql/up.sql
    select 1;
    ## ops/templates/mail.html
    <p>Hello</p>
    """
  stdout = """
    run.py: ok
    typo.py: fails, but not because of a cycle
      typo.py:1  __main__  import ops.tempaltes
      ModuleNotFoundError: there's no module ops.tempaltes.

    """
  expect run_in(files, "work work/run.py work/typo.py") == CommandResult { exit_code: 1, stdout }
}

test "a cycle is blamed for a folder of data that its package has still to import" with scenarios {
  files = """
    ## run.py
    import ops
    ## ops/__init__.py
    import ops.job, ops.sql
    ## ops/job.py
    import ops
    ops.sql
    ## ops/sql/up.sql
    """
  expect run_in(files, "work work/run.py").stdout.starts_with("run.py: broken cycle\n")
}
