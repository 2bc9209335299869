// How an entry script is started, which decides what's loaded before it and where imports look.
import ./project { File, Project, file_name_of, folder_of }
import ./syntax { EntryPoint }

pub data Launch {
  script: Text,
  module: Text?,  // Its dotted name, if it's started by `python -m` or imported by a launcher.
  search_path: List<Text>,
  words: List<Text>? = none,  // The subcommands that are chosen, or none if no choice is followed.
  entry_point: EntryPoint? = none,  // If it's a command that the project installs.
  refusal: Text? = none,  // Why it can't be started. Then `script` just names what's at fault.
}

// What the named folder's pyproject.toml installs.
pub type Installed = commands(file: Text, List<EntryPoint>) | unreadable(file: Text, reason: Text)

pub data Settings {
  extra_folders: List<Text> = [],
  is_direct: Bool = false,
  follows_commands: Bool = false,
}

// By default, a script in a package is started by `python -m`, and any other by its path.
pub fn Launch.of(project: Project, script: Str, settings: Settings = Settings {}) -> Launch {
  stem = file_name_of(script).trim_suffix(".py")
  may_be_module = script.ends_with(".py") and not stem.has('.') and not settings.is_direct
  var folder = folder_of(script), parts: List<Text> = [stem]
  while may_be_module and is_importable_package(project, folder) {
    parts.push(file_name_of(folder))
    folder = folder_of(folder)
  }

  var search_path: List<Text> = [folder]
  for extra in settings.extra_folders { search_path.push_unique(extra) }

  module: Text? = if parts.size > 1 { parts.reversed().join(".") } else { none }
  Launch { script, module, search_path, words: if settings.follows_commands { [] } else { none } }
}

// Sorted by name. Those that would report on an excluded file are left out.
pub fn installed_launches(
  project: Project,
  installed: Installed,
  settings: Settings,
) -> List<Launch> {
  claim every launch in result { not project.is_excluded(launch.script) }

  launches: List<Launch> = match installed {
    :commands(file, entries) => entries.sorted_by(entry => entry.name[..]).map(entry => Launch {
      ..Launch.of_entry(project, file, entry, settings),
      entry_point: entry,
    })
    :unreadable(file, reason) => [Launch.refused(file, reason)]
  }

  launches.filter(launch => not project.is_excluded(launch.script))
}

fn Launch.of_entry(project: Project, file: Str, entry: EntryPoint, settings: Settings) -> Launch {
  target =
    entry.target else return Launch.refused(file, "this entry isn't of the form module:function")

  // The launcher itself is __main__.
  script = project.locate(settings.extra_folders, target.module)?.file
  if script is some(found) and target.module != "__main__" {
    Launch { script: found, module: target.module, search_path: settings.extra_folders, words: [] }
  } else {
    Launch.refused(target.module, "it isn't in the project")
  }
}

fn Launch.refused(culprit: Str, reason: Str) -> Launch {
  Launch { script: culprit, module: none, search_path: [], refusal: reason }
}

pub fn Launch.followed_by(self, word: Str) -> Launch {
  var words = @words else List<Text>()
  words.push(word)
  Launch { ..self, words }
}

fn is_importable_package(project: Project, folder: Str) -> Bool {
  not folder.is_empty() and not file_name_of(folder).has('.') and project.is_package(folder)
}

// The files that look as if they're meant to be run, sorted by path.
pub fn entry_scripts(project: Project, settings: Settings = Settings {}) -> List<Text> {
  claim every script in result { not project.is_excluded(script) }

  // Excluding a folder never hides a plain script elsewhere.
  claim every path, file in project.files {
    if file is :parsed(source)
        and source.has_main_guard
        and file_name_of(path).trim_suffix(".py") != "__init__"
        and not project.is_excluded(path) {
      result.has(path)
    }
  }

  var imported = Set<Text>()
  for path, file in project.files {
    if project.is_excluded(path) { continue }
    :parsed(source) = file else continue
    search_path = Launch.of(project, path, settings).search_path
    for statement in source.imports {
      imported.extend(
        project.files_named(search_path, path, statement).filter(other => other != path)
      )
    }
  }

  var scripts = List<Text>()
  for path, file in project.files {
    if is_entry_script(project, path, file, imported) { scripts.push(path) }
  }

  scripts.sorted()
}

fn is_entry_script(project: Project, path: Str, file: File, imported: Set<Text>) -> Bool {
  name = file_name_of(path).trim_suffix(".py")
  if name == "__init__" or project.is_excluded(path) { return false }

  match file {
    :compiled => false
    :unreadable(_) => true  // It may be one, and leaving it out would look like success.
    :parsed(source) => name == "__main__"
      or source.has_main_guard
      or is_python_shebang(source.lines.first() else "")
      or not (imported.has(path) or is_in_package(project, path))
  }
}

pub fn is_python_shebang(line: [u8]) -> Bool {
  command = (line.strip_prefix("#!") else return false).utf8_lossy()
  words = command.words().map(word => file_name_of(word.trim_prefix("-S").trim_chars(quotes)))
  command.contains("python") or words.find("uv") is some(at) and words[at..].has("run")
}

const quotes = ascii_set("'\"")

fn is_in_package(project: Project, path: Str) -> Bool {
  folder = folder_of(path)
  not folder.is_empty() and (project.is_package(folder) or is_in_package(project, folder))
}
