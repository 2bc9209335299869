fn project_with(paths: [Str]) -> Project {
  var project = Project.new()
  for path in paths { project.add_source(path, "") }
  project
}

test "a package beats a module of the same name, which beats a plain folder" {
  project = project_with(["a/__init__.py", "a.py", "b.py", "b/x.py", "c/d/x.py"])
  expect project.find([""], "a") == Location { file: "a/__init__.py", folders: ["a"] }
  expect project.find([""], "b") == Location { file: "b.py", folders: [] }
  expect project.find([""], "c") == Location { file: none, folders: ["c"] }
  expect project.find([""], "d") is none
}

test "the first folder that has a module wins, and plain folders are merged" {
  project = project_with(["bin/a.py", "a.py", "bin/b/x.py", "b.py", "bin/c/x.py", "c/y.py"])
  expect project.find(["bin", ""], "a")?.file == "bin/a.py"
  expect project.find(["bin", ""], "b")?.file == "b.py"
  expect project.find(["bin", ""], "c") == Location { file: none, folders: ["bin/c", "c"] }
}

test "a file hides the standard library, unless Python has already loaded that module" {
  project = project_with(["logging.py", "sys.py", "os.py", "email/utils.py"])
  expect project.find_top_level([""], "logging")?.file == "logging.py"
  expect project.find_top_level([""], each("sys", "os", "email")) is none
}

test "a file that doesn't parse is kept with the reason" {
  var project = Project.new()
  project.add_source("a.py", "def (")
  expect project.files.get("a.py") is some(:unreadable("line 1: invalid syntax"))
}
