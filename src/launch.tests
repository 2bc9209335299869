import ./project { join }
import ./rehearsal { rehearse }
import ./samples { outcome_of, project_of }

test "entry scripts are found by a guard, a shebang, their name, or by being imported nowhere" {
  project = project_of("""
    ## run.py
    import helper, p.library
    from space import part
    ## helper.py
    ## space/part.py
    ## p/__init__.py
    ## p/__main__.py
    ## p/library.py
    ## p/unused.py
    ## p/data/sample.py
    ## p/guarded.py
    if __name__ == '__main__': pass
    ## p/shebang.py
    #!/usr/bin/env python3
    ## p/damaged.py
    def (
    """)
  expect entry_scripts(project)
    == ["p/__main__.py", "p/damaged.py", "p/guarded.py", "p/shebang.py", "run.py"]
}

test "imports start beside a script, or above its outermost package" {
  project =
    project_of("## bin/run.py\n## lib/p/__init__.py\n## lib/p/q/__init__.py\n## lib/p/q/cli.py")
  expect Launch.of(project, "bin/run.py", Settings { extra_folders: ["lib"] })
    == Launch { script: "bin/run.py", module: none, search_path: ["bin", "lib"] }
  expect Launch.of(project, "lib/p/q/cli.py")
    == Launch { script: "lib/p/q/cli.py", module: "p.q.cli", search_path: ["lib"] }
}

test "a script is started by its path if a dot keeps it from having a module's name" {
  project =
    project_of("## p/__init__.py\n## p/fix.v2.py\n## ops.old/__init__.py\n## ops.old/cli.py")
  expect Launch.of(project, each("p/fix.v2.py", "ops.old/cli.py")).module is none
}

test "a script is found though an import names something else that's called the same" {
  statement = each("from ops.backup import run", "from ops import backup", "import ops.backup")
  project = project_of("## backup.py\n{statement}\n## ops/__init__.py\n## ops/backup.py")
  expect entry_scripts(project) == ["backup.py"]
}

type Name = backup | deploy | calendar

table Way      | start: Str          | end: Str {
  top_level    | "import "           | ""
  its_name     | "from "             | " import X"
  submodule    | "import ops."       | ""
  from_package | "from ops import "  | ""
  from_module  | "from ops."         | " import X"
  from_library | "from yaml import " | ""
  in_library   | "import yaml."      | ""
}

// Each name is a file at the top, in bin and in a package. Those outside it may have an import.
test "a file outside a package is left out only if another file loads it" (
  imports: [(Way, Name)?; 6],
) {
  var files = "## ops/__init__.py\n", paths = List<Text>()
  for name in Name.all {
    files.add("## ops/{name.name}.py\n")
    paths.extend(["{name.name}.py", "bin/{name.name}.py"])
  }

  for at, path in paths {
    files.add("## {path}\n")
    if imports[at] is some((way, name)) { files.add("{way.start}{name.name}{way.end}\n") }
  }

  project = project_of(files)
  var loaded = Set<Text>()
  for path in paths {
    for _, module in rehearse(project, Launch.of(project, path)).modules.by_name {
      if module.location.file is some(file) and file != path { loaded.add(file) }
    }
  }

  expect entry_scripts(project) == paths.filter(path => not loaded.has(path)).sorted()
}

test "a module that's imported relatively, or from another folder, isn't a script" {
  project = project_of("""
    ## run.py
    import util, space.first, installed
    ## src/installed.py
    ## lib/util.py
    ## lib/space/first.py
    from . import second
    ## lib/space/second.py
    """)
  expect entry_scripts(project) == ["run.py"]
}

test "a module that's beside or above a script is loaded or noted, wherever the initializers are" (
  is_package: [Bool; 3],
) {
  folders = ["a", "a/b", "a/b/c"]
  module = "{each(folders)}/{each("util", "util/__init__", "util/part")}.py"
  var files = "## a/b/c/run.py\nimport util\n## {module}\n"
  for at, folder in folders {
    if is_package[at] { files.add("## {folder}/__init__.py\n") }
  }

  outcome = outcome_of(files, "a/b/c/run.py")
  expect outcome.modules.order.has("util")
    or outcome.notes.any(note => note.remark is :off_the_path("util", _))
}

test "only the script's folder or a --path hides the standard library" {
  folder = each("", "bin", "src", "lib")
  script_folder = each("", "bin", "src")
  extra_folders: List<Text> = each([], ["lib"], ["src"], [""])
  script = join(script_folder, "run.py")
  module = join(folder, each("queue.py", "queue/__init__.py"))
  project = project_of("## {script}\nimport queue\n## {module}")

  outcome = rehearse(project, Launch.of(project, script, Settings { extra_folders }))
  expect outcome.modules.order.has("queue")
    == (folder == script_folder or extra_folders.has(folder))
}

table Mention   | code: Str                         | imports_src: Bool {
  itself        | "import src"                      | true
  its_module    | "import os, src.other as o"       | true
  from_it       | "from src import other"           | true
  in_a_function | "def f():\n  from src.x import y" | true
  relative      | "from .src import other"          | false
  inside        | "from p import src\nimport p.src" | false
  longer        | "import srcs"                     | false
}

test "src is searched unless any file imports it, or if it's named or the script is there" {
  mention = each(Mention.all)
  script = each("run.py", "bin/run.py", "src/run.py")
  extra_folders: List<Text> = each([], ["src"])
  project = project_of("## {script}\nimport util\n## src/util.py\n## p/unused.py\n{mention.code}")

  outcome = rehearse(project, Launch.of(project, script, Settings { extra_folders }))
  expect outcome.modules.order.has("util")
    == (not mention.imports_src or extra_folders.has("src") or script == "src/run.py")
}

test "an import that src would have supplied is noted, and no other" {
  script = each("import util", "import util.part", "from util import part", "import queue, other")
  module = each("util.py", "util/__init__.py", "util/part.py")
  namesake = each("src/queue.py", "lib/util.py", "util/data.py")
  files = "## main.py\n{script}\n## {namesake}\n## {each("src/__init__", "x")}.py\n## src/{module}"

  is_supplied = outcome_of(files).modules.by_name
    .any((_, each_one) => { each_one.location.file == "src/{module}" })

  notes = outcome_of(files + "\n## unused.py\nimport src").notes
  if is_supplied {
    expect notes.any(note => note.remark is :off_the_path(_, "src"))
  }

  if not script.contains("util") { expect notes.is_empty() }
}

test "python -m doesn't search src for a script that's in the package src" {
  files = "## src/__init__.py\n## src/run.py\nimport src.yaml\n## src/yaml.py\nimport yaml"
  expect outcome_of(files, "src/run.py").modules.order == ["src", "__main__", "src.yaml"]
}

test "a script is found however it tests for __main__" {
  guard = each(
    "'__main__' == __name__",
    "__name__ != '__main__'",
    "__name__ in ('__main__', '__mp_main__')",
    "__name__ in \{'__main__'}",
    "__name__ not in ['__main__']",
  )
  expect entry_scripts(project_of("## p/__init__.py\n## p/cli.py\nif {guard}: pass"))
    == ["p/cli.py"]
}

table Spot | file: Text            | folders: [Str] {
  top      | "run.py"              | [""]
  namesake | "old.py"              | [""]
  inside   | "old/util.py"         | ["", "old"]
  below    | "old/deep/run.py"     | ["", "old", "old/deep"]
  longer   | "older/tool.py"       | ["", "older"]
  nested   | "tools/old/helper.py" | ["", "tools", "tools/old"]
  in_src   | "src/core.py"         | ["", "src"]
}

table Code    | text: Str {
  script      | "if __name__ == '__main__': import core"
  damaged     | "def ("
  uses_run    | "import run, old"
  uses_others | "import tool, helper, core"
  uses_old    | "from old import util"
  uses_src    | "import src.core"
}

test "excluded files have no more say in the scripts and in src than empty ones would" (
  contents: [Code; 7],
) {
  excluded: List<Text> = each(["old"], ["old/deep", "tools"], ["older", "tools/old", "src"], [""])
  var files = "", emptied = "", left_out = Set<Text>()
  for at, spot in Spot.all {
    files.add("## {spot.file}\n{contents[at].text}\n")
    emptied.add("## {spot.file}\n")
    if excluded.any(folder => spot.folders.has(folder)) {
      left_out.add(spot.file)
    } else {
      emptied.add("{contents[at].text}\n")
    }
  }

  project = project_of(files, excluded)
  model = project_of(emptied)
  expect entry_scripts(project) == entry_scripts(model).filter(path => not left_out.has(path))
  expect project.find_top_level([], "core") == model.find_top_level([], "core")
}
