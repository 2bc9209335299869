// A project's files, and where Python's import system would find a module among them.
//
// A path here is text with slashes that starts at the project's top, which is "".
import ./syntax { Import, Interpreter, Python, Source }

pub type File =
  | parsed(Source)
  | unreadable(reason: Text)
  | compiled  // An extension module, which has no source.

pub type Project {
  pub readonly files: Map<Text, File> = Map(),
  folders: Set<Text> = Set(),
  code_folders: Set<Text> = Set(),  // Those that have one of the files, at any depth.
  // The folders that have a module or package of each name.
  holders: Map<Text, List<Text>> = Map(),
  pub readonly lone_scripts: Set<Text> = Set(),  // The files beside these weren't read.
  // The files below these folders can be imported, but they aren't the user's to fix.
  pub readonly excluded_folders: List<Text>,
  // A file that isn't excluded takes src for a package, and not for a place to search.
  imports_src: Bool = false,
  pub readonly interpreter: Interpreter,
}

// A plain module has only a file, a namespace package has only folders, and a package has both.
pub data Location { file: Text?, folders: List<Text> }

// Its file, or else its folders, each with a final slash.
fn Location.paths(self) -> List<Text> {
  if @file is some(file) { [file] } else { @folders.map(folder => "{folder}/") }
}

pub fn Project.new(excluded_folders: [Text] = []) -> Project {
  Project { excluded_folders, interpreter: Python.interpreter() }
}

pub fn Project.is_excluded(self, path: Str) -> Bool {
  // A folder's name only counts if it's whole, and starts at the project's top.
  claim result == any folder in @excluded_folders {
    folder.is_empty()
      or (path.size > folder.size and path.starts_with(folder) and path[folder.size] == '/')
  }

  @excluded_folders.any(folder => path.starts_with(join(folder, "")))
}

// Imports are also looked for here, after the standard library, as if the project were installed.
fn Project.installed_folders(self) -> List<Text> {
  if @imports_src { [""] } else { ["", "src"] }
}

fn is_from_src(statement: Import) -> Bool {
  statement.origin.level == 0 and statement.origin.path.cut('.').0 == "src"
}

pub fn Project.add(edit self, path: Str, take file: File) {
  if file is :parsed(source) and source.imports.any(is_from_src) and not @is_excluded(path) {
    @imports_src = true
  }

  @files[path] = file

  if path.strip_suffix(".py") is some(stem) { @add_holder(stem) }

  var folder = folder_of(path)
  while not folder.is_empty() {
    @add_folder(folder)
    if @code_folders.add(folder) { @add_holder(folder) }
    folder = folder_of(folder)
  }
}

pub fn Project.add_folder(edit self, path: Str) { @folders.add(path) }

// Whether it's a namespace package that has nothing in it but data.
pub fn Project.is_data(self, location: Location) -> Bool {
  location.file is none and not location.folders.any(folder => @code_folders.has(folder))
}

fn Project.add_holder(edit self, module_path: Str) {
  @holders.get_or_insert(file_name_of(module_path), []).push(folder_of(module_path))
}

pub fn Project.add_source(edit self, path: Str, contents: [u8]) {
  claim Python.parse(contents) called
  claim if Python.parse failed _ { @files.get(path) is some(:unreadable(_)) }

  source = Python.parse(contents) catch e { return @add(path, :unreadable(e.message)) }
  @add(path, :parsed(source))
}

pub fn Project.mark_alone(edit self, script: Str) { @lone_scripts.add(script) }

pub fn Project.source(self, path: Str) -> read Source? {
  from self

  :parsed(source) = try @files.get(path) else return none
  source
}

pub fn Project.is_package(self, folder: Str) -> Bool { @files.has(join(folder, "__init__.py")) }

// Returns none if the name belongs to the standard library or to something that's installed.
pub fn Project.find_top_level(self, search_path: [Text], name: Str) -> Location? {
  if @interpreter.preloaded.has(name) { return none }

  if not @interpreter.standard_library.has(name) {
    return @find_code(search_path + @installed_folders(), name)
  }

  // A folder with no initializer only counts if nothing later on Python's own path has the name.
  location = try @find(search_path, name)
  if location.file is none { none } else { location }
}

// Where src has a module, if src has been left off the search path.
pub fn Project.find_in_skipped_src(self, search_path: [Text], module: Str) -> Location? {
  if not @imports_src or search_path.has("src") or @is_standard(module) { return none }
  (package, name) = split_module("src.{module}")
  @find_code([package.replace(".", "/")], name)
}

// Outside a package, a folder of data is more likely to share its name with a library.
fn Project.find_code(self, folders: [Text], name: Str) -> Location? {
  location = try @find(folders, name)
  if @is_data(location) { none } else { location }
}

pub fn Project.is_standard(self, module: Str) -> Bool {
  top = module.cut('.').0
  @interpreter.standard_library.has(top) or @interpreter.preloaded.has(top)
}

// The folders that would have this top-level module, if they were on the search path. A package is
// only likely to be put there for a file that's inside it.
pub fn Project.possible_homes(self, name: Str, importer: Str) -> List<Text> {
  if @interpreter.standard_library.has(name) { return [] }
  (@holders.get(name) else return []).filter(
    folder => not @is_package(folder) or importer.starts_with("{folder}/")
  )
}

// The files and namespace packages that an import in `importer` may load by itself.
pub fn Project.files_named(
  self,
  search_path: [Text],
  importer: Str,
  statement: Import,
) -> List<Text> {
  parts = statement.origin.path.split('.').filter(part => not part.is_empty())
  var folders = search_path + @installed_folders(), files = List<Text>()
  if statement.origin.level > 0 {
    var base = importer
    for _ in 0..statement.origin.level { base = folder_of(base) }
    folders = [base]
  } else if @find_top_level(search_path, parts[0]) is none {
    folders = @possible_homes(parts[0], importer)  // The script may change sys.path.
  }

  for part in parts {
    location = @find(folders, part) else return files
    files.append(location.paths())
    folders = location.folders
  }

  var names = copy statement.names
  if names == ["*"]
      and folders is [package]
      and @source("{package}/__init__.py")?.exports is some(exports) {
    names = exports
  }

  files + names.flat_map(name => @find(folders, name)?.paths() else [])
}

// Each file that a chain of imports leads to from these, whatever function or condition they're
// in. A start's Bool says whether it runs as __main__.
pub fn Project.files_reached(
  self,
  search_path: [Text],
  take starts: List<(Text, Bool)>,
) -> Set<Text> {
  var pending = starts, reached = Set<Text>()
  while pending.pop() is some((file, is_main)) {
    source = @source(file) else continue
    for statement in source.imports {
      if not statement.site.may_run(is_main) { continue }
      for next in @files_named(search_path, file, statement) {
        if reached.add(next) { pending.push((next, false)) }
      }
    }
  }

  reached
}

// Finds a module by its dotted name.
pub fn Project.locate(self, search_path: [Text], module: Str) -> Location? {
  (package, name) = split_module(module)
  if package.is_empty() { return @find_top_level(search_path, name) }
  @find((try @locate(search_path, package)).folders, name)
}

pub fn Project.find(self, folders: [Text], name: Str) -> Location? {
  var portions = List<Text>()
  for folder in folders {
    path = join(folder, name)
    if @is_package(path) {
      return Location { file: "{path}/__init__.py", folders: [path] }
    }

    for file in ["{path}.py", "{path}.so"] {
      if @files.has(file) { return Location { file, folders: [] } }
    }

    if @folders.has(path) { portions.push_unique(path) }
  }

  if portions.is_empty() { none } else { Location { file: none, folders: portions } }
}

pub fn join(folder: Str, name: Str) -> Text {
  if folder.is_empty() { name } else { "{folder}/{name}" }
}

pub fn folder_of(path: Str) -> Str { split_last(path, '/').0 }
pub fn file_name_of(path: Str) -> Str { split_last(path, '/').1 }

// Splits a module's dotted name into its package, which may be "", and its own name.
pub fn split_module(name: Str) -> (Str, Str) { split_last(name, '.') }

fn split_last(text: Str, separator: u8) -> (Str, Str) {
  require separator < 128

  (before, some(after)) = text.cut_last(separator) else return ("", text)
  (before, after)
}
