// Helpers for the tests that run the real main on a simulated machine.
import server/scenarios { CommandResult, run_command, write_file }
import ../main
import ../samples { split_files }

// Runs the scene on a machine whose folder `work` has just these files, which are written as for
// `split_files`.
pub fn in_project(files: Str, scene: fn()) {
  scenarios.run(main.main, autostart: false, () => {
    for (path, contents) in split_files(files) { write_file("work/{path}", contents) }
    scene()
  })
}

// For a test that needs the project for just one command.
pub fn run_in(files: Str, arguments: Str) -> CommandResult {
  var result = CommandResult {}
  in_project(files, () => { result = run_command(arguments) })
  result
}

// Two scripts, which enter a cycle from different sides. Both work, until `break_cycle` is called.
pub const two_scripts = """
  ## deploy.py
  import ops.alerts
  ## page.py
  import ops.jobs
  ## ops/__init__.py
  ## ops/alerts.py
  LEVEL = 2
  from . import jobs
  ## ops/jobs.py
  import os
  from .alerts import LEVEL
  QUEUE = []

  """

// After this, page.py of `two_scripts` breaks its cycle, and deploy.py still works.
pub fn break_cycle() {
  write_file("work/ops/alerts.py", "LEVEL = 2\nfrom .jobs import QUEUE\n")
}

// `import a` breaks a cycle, unless b has come first.
pub const module_cycle = """
  ## a.py
  import b
  X = 1
  ## b.py
  from a import X

  """

// `import ops.jobs` breaks a cycle, unless ops.alerts has come first.
pub const package_cycle = """
  ## ops/__init__.py
  ## ops/jobs.py
  from ops import alerts
  class Job: pass
  ## ops/alerts.py
  from ops import jobs
  class PageOnCall(jobs.Job): pass

  """

// Moves these files into the folder src.
pub fn in_src(files: Str) -> Text { files.replace("## ", "## src/") }
