import ./samples { at_risk, broken_at, commands_of, in_cycle, outcome_of }

// Code that follows this begins on line 6. `import a` breaks a cycle, unless b has come first.
const start = """
  ## a.py
  import b
  X = 1
  ## b.py
  from a import X
  ## cfg.py
  ON = False
  ## main.py
  import importlib, lib
  def load(*_): import b
  def idle(*_): pass
  class Db:
    def open(self): load()

  """

// Such as "may at 7", where that's the line that the risk depends on.
fn verdict_after(code: Str) -> Text {
  match outcome_of(start + code).verdict {
    :ok => "ok"
    :may_break(risk) => "may at {risk.depends_on.line}"
    :fails_at(finding) if finding.problem.is_cycle() => "cycle"
    else => "fails"
  }
}

test "a cycle depends on the first call that may have run what's kept" {
  expect verdict_after("H = [load]\nH[0]()\nH[0]()\nimport a") == "may at 7"
  expect verdict_after("H = [idle]\nH[0]()\nH.append(load)\nH[1]()\nimport a") == "may at 9"
  expect verdict_after("H = [idle]\nH[0]()\nH.append(load)\nimport a") == "cycle"
}

test "what may have run isn't loaded, and causes no failure" {
  outcome = outcome_of(start + "def bad():\n  import a\n  missing\nH = [bad]\nH[0]()")
  expect outcome.verdict is :ok and outcome.modules.order == ["__main__"]
}

test "a call of a library's isn't one through what's kept" {
  call = each(
    "lib.connect().open()",
    "@lib.app().route('/')\ndef f(): pass",
    "@lib.app().get('/')\ndef f(): pass",
    "lib.x[0].close()",
    "from lib import *\nTk()",
    "try: from fast import f\nexcept ImportError: f = None\nf and f()",
  )
  expect verdict_after("H = [load, Db()]\n{call}\nimport a") == "cycle"
}

test "a library's callback doesn't count as kept" {
  expect verdict_after("lib.register(load)\nH = [idle]\nH[0]()\nimport a") == "cycle"
}

test "what's passed in a call through an object may have run too" {
  code = "class Runner:\n  def run(self, job): job.open()\nH = [Runner()]\nH[0].run(Db())\nimport a"
  expect verdict_after(code) == "may at 9"
}

test "a function can be called by a new name, or through its module" {
  expect verdict_after("H = [load]\nDb.f = H[0]\nDb.f()\nimport a") == "may at 8"
  expect verdict_after("import p\nH = [p]\nH[0].setup()\nimport a\n## p.py\ndef setup(): import b")
    == "may at 8"
}

test "an attribute that's called * counts as one whose name isn't known" {
  code = "setattr(Db, NAME, load)\nDb().other()\nimport a"
  expect verdict_after(code.replace("NAME", each("input()", "'*'"))) == "may at 7"
  expect verdict_after(code.replace("NAME", "'run'")) == "cycle"
}

test "a function is looked at again once its variables have changed" {
  expect verdict_after("H = [lambda: idle()]\nH[0]()\nidle = load\nH[0]()\nimport a") == "may at 9"

  code = "import cfg\nH = [lambda: setattr(cfg, 'ON', False)]\nH[0]()\ncfg.ON = True\n"
  expect verdict_after(code + "if cfg.ON: import a") == "cycle"
  expect verdict_after(code + "H[0]()\nif cfg.ON: import a") == "may at 11"
}

test "a value may have been changed in a module that's only loaded later" {
  code = "def on():\n  import cfg\n  setattr(cfg, 'ON', True)\nH = [on]\nH[0]()\nimport cfg\n"
  expect verdict_after(code + "if cfg.ON: import a") == "may at 12"
}

test "a function that may have been replaced decides no condition" {
  expect verdict_after("def drop():\n  global idle\n  idle = None\n[drop][0]()\nif idle: import a")
    == "may at 10"
  expect verdict_after(
    "def run(f):\n  def drop():\n    nonlocal f\n    f = None\n  [drop][0]()\n  if f: import a\nrun(idle)"
  ) == "may at 11"
}

test "only the name that could be set is in doubt" {
  expect in_cycle("def f(): a.LATE = 1\n[f][0]()\na.LATE") == at_risk([4])
  other = each("a.OTHER = 1", "self.LATE = 1", "job.LATE = 1", "LATE = 1", "import a, b")
  expect in_cycle("def f(self, job): {other}\n[f][0](1, 2)\na.LATE") == broken_at([4])
  expect in_cycle("def f(job): job.LATE = 1\n[f][0](a)\na.LATE") == at_risk([4])
}

test "a second cycle stays broken after one that's in doubt" {
  second = "import c\n## c.py\nimport d\nY = 1\n## d.py\nfrom c import Y"
  expect verdict_after("H = [load]\nH[0]()\nimport a\n{second}") == "cycle"
}

test "an import that's only known to a real run may load any module that hasn't been started" {
  expect verdict_after("H = [lambda name: importlib.import_module(name)]\nH[0]('')\nimport a")
    == "may at 7"
  expect in_cycle("[lambda name: __import__(name)][0]('os')\na.LATE") == broken_at([3])
}

test "another subcommand's handler hides no cycle, unless its dict is lost sight of" {
  script = """
    import argparse
    def first(): import alerts
    def second():
      for hook in HOOKS: hook()
      import jobs
    HOOKS = [lambda: None]
    H = \{'first': first, 'second': second}
    top = argparse.ArgumentParser()
    sub = top.add_subparsers(dest='command', required=True)
    sub.add_parser('first'); sub.add_parser('second')
    USE
    H[top.parse_args().command]()
    """
  expect commands_of(script.replace("USE", "pass")) == "ok, first: ok, second: cycle"
  expect commands_of(script.replace("USE", "second()")) == "cycle"
  expect commands_of(
    script.replace(
      "USE",
      each("H['first']()", "for f in H.values(): f()", "[lambda: H['first']()][0]()"),
    )
  ) == "ok, first: ok, second: may"
}
