// Reads a project from a folder. No other module touches files.
import io
import ./launch { Installed, is_python_shebang }
import ./project { Project, file_name_of, join }
import ./syntax { Python, Source }

pub type Checkout {
  pub readonly project: Project,
  top: Text,  // The absolute path at which the project's own paths start, with a final slash.
  roots: List<Text> = [],  // The folders that have been read, with those inside them.
}

pub data OutsideProject { path: Text }

// If the folder is itself a package, the project's paths start above it, so that they have its
// name. A folder that would be passed over is read if it has one of the `named` paths.
pub fn Checkout.read(root: Path, named: [Path], excluded: [Path] = []) -> Checkout {
  absolute = io.real_path(root)
  package = if io.exists("{root}/__init__.py") { file_name_of(absolute) } else { "" }
  top = absolute.trim_suffix(package).trim_suffix("/") + "/"

  project = Project.new(excluded.map(folder => folder_path_of(top, folder)))
  var checkout = Checkout { project, top }
  _ = checkout.add_folder(root, named)
  checkout
}

// Returns the folder's path in the project. It may be beside a package, or above it.
pub fn Checkout.add_folder(edit self, folder: Path, named: [Path]) -> Text {
  prefix = path_of(@top, folder)
  @roots.push(prefix)
  for entry in @walk(folder, prefix, named) {
    path = join(prefix, entry.name)
    if @project.files.has(path) { continue }

    match entry.stat.kind {
      :file => add_file(edit @project, path, entry.path)
      :link => add_link(edit @project, path, entry.path)
      :folder => @project.add_folder(path)
      else => {}
    }
  }

  prefix
}

// An excluded folder that can't be listed is kept as a package that can't be read. That won't do
// for one that's searched, since its modules would be taken for libraries.
fn Checkout.walk(edit self, folder: Path, prefix: Str, named: [Path]) -> List<io.WalkEntry> {
  wanted = named.map(path => io.real_path(path) + "/")
  var unlisted = List<(Text, Text)>()
  entries = io.walk(
    folder,
    enter: below => {
      path = join(prefix, below)
      is_own = holds_own_code(folder, below) catch e {
        if not @project.is_excluded("{path}/") { fail e }
        true  // Listing it will show whether it can be read.
      }

      is_own or @has_any(path, wanted)
    },
    on_failure: (below, error) => {
      path = join(prefix, below)
      may_be_searched = path == "src" or @has_any(path, wanted)
      if may_be_searched or not @project.is_excluded("{path}/") { fail error }
      unlisted.push((path, "{error.reason}"))
    },
  )

  for (path, reason) in unlisted { @project.add("{path}/__init__.py", :unreadable(reason)) }
  entries
}

// `wanted` are absolute paths, each with a final slash.
fn Checkout.has_any(self, folder: Str, wanted: [Text]) -> Bool {
  wanted.any(path => path.starts_with("{@top}{folder}/"))
}

// Returns the script's path in the project. It may be beside a package, or have any name.
pub fn Checkout.add_script(edit self, script: Path) -> Text {
  path = path_of(@top, script)
  if not @project.files.has(path) { @project.add_source(path, io.read(script)) }
  if not @roots.any(root => path.starts_with(join(root, ""))) { @project.mark_alone(path) }
  path
}

// `root` is the folder that was read first.
pub fn Checkout.installed(self, root: Path) -> Installed {
  file = join(@roots[0], "pyproject.toml")
  contents = read_if_present("{root}/pyproject.toml") catch e {
    return :unreadable(file, "{e.reason}")
  }

  entries = Python.entry_points(contents else []) catch e { return :unreadable(file, e.message) }
  :commands(file, entries)
}

// Reading a pipe could hang, and a link that leads nowhere isn't an absent file.
fn read_if_present(on_disk: Path) -> List<u8>? {
  stat = try io.stat_no_follow(on_disk)
  if stat.kind is not :file and io.stat(on_disk)?.kind != :file {
    fail io.error(on_disk, :not_file)
  }

  io.read(on_disk)
}

fn path_of(top: Str, on_disk: Path) -> Text {
  absolute = io.real_path(on_disk) + "/"
  path = absolute.strip_prefix(top) else fail OutsideProject { path: on_disk.display() }
  path.trim_suffix("/")
}

fn folder_path_of(top: Str, on_disk: Path) -> Text {
  path = path_of(top, on_disk)
  if io.stat(on_disk)?.kind != :folder { fail io.error(on_disk, :not_folder) }
  path
}

fn holds_own_code(root: Path, folder: Str) -> Bool {
  name = file_name_of(folder)
  if name.starts_with(".") or name is "__pycache__" | "node_modules" | "site-packages" {
    return false
  }

  marker = root.inside("{folder}/pyvenv.cfg") else panic("a walk gives plain names")
  not io.exists(marker)
}

// A link that's not followed may stand for a module or a package, so importing it isn't a success.
fn add_link(edit project: Project, path: Str, on_disk: Path) {
  leads_to_file = (io.stat(on_disk)?.kind == :file) catch io.Error {
    reason: :denied | :invalid,
    ..,
  } {
    false
  }

  if leads_to_file { return add_file(edit project, path, on_disk) }

  module = if path.ends_with(".py") { copy path } else { "{path}/__init__.py" }
  project.add(module, :unreadable("it's a link that doesn't lead to a file in the project"))
}

fn add_file(edit project: Project, path: Str, on_disk: Path) {
  name = file_name_of(path)
  if name.ends_with(".py") or (not name.has('.') and has_python_shebang(on_disk)) {
    contents = io.read(on_disk) catch e { return project.add(path, :unreadable("{e.reason}")) }
    project.add_source(path, contents)
  } else if not name.has('.') {
    source = guarded_source(on_disk) else return
    project.add(path, :parsed(source))
  } else if name.ends_with(".so") or name.ends_with(".pyd") {
    // The name may have a tag, as in fast.cpython-311-x86_64-linux-gnu.so.
    project.add("{path.trim_suffix(name)}{name.cut('.').0}.so", :compiled)
  }
}

// Linux reads no more than this of a script's first line.
const max_shebang_bytes = 256

// A file that has no extension and can't be read isn't known to be Python.
fn has_python_shebang(on_disk: Path) -> Bool {
  var start = List<u8>()
  io.open(on_disk).read_with(max_bytes: max_shebang_bytes, chunk => start.extend(chunk)) catch _ {
    return false
  }

  is_python_shebang(start.cut('\n').0)
}

// Returns none unless the file is valid Python that tests for "__main__".
fn guarded_source(on_disk: Path) -> Source? {
  if not (may_test_for_main(on_disk) catch _ { false }) { return none }

  source = Python.parse(io.read(on_disk)) catch _ { return none }
  if source.has_main_guard { source } else { none }
}

type NotText {}

// It may be a large program or log, so it's looked through a piece at a time.
fn may_test_for_main(on_disk: Path) -> Bool {
  endings = ["__main__'", "__main__\""]
  var window = List<u8>(), is_found = false
  io.open(on_disk).read_with(chunk => {
    if chunk.has(0) { fail NotText {} }
    window = concat([window.last_items(endings[0].size), chunk])
    is_found = is_found or endings.any(ending => window.contains(ending))
  }) catch NotText(_) {
    return false
  }

  is_found
}
