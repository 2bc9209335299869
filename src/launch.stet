// How an entry script is started, which decides what's loaded before it and where imports look.
import ./project { Project, file_name_of, folder_of }

pub data Launch {
  script: Text,
  module: Text?,  // Its dotted name, if it's started by `python -m`.
  search_path: List<Text>,
}

pub data Settings { extra_folders: List<Text> = [], is_direct: Bool = false }

// By default, a script in a package is started by `python -m`, and any other by its path.
pub fn Launch.of(project: Project, script: Str, settings: Settings = Settings {}) -> Launch {
  may_be_module = script.ends_with(".py") and not settings.is_direct
  var folder = folder_of(script), parts: List<Text> = [file_name_of(script).trim_suffix(".py")]
  while may_be_module and not folder.is_empty() and project.is_package(folder) {
    parts.push(file_name_of(folder))
    folder = folder_of(folder)
  }

  var search_path: List<Text> = [folder]
  for extra in settings.extra_folders { search_path.push_unique(extra) }
  for root in ["", "src"] { search_path.push_unique(root) }

  module: Text? = if parts.size > 1 { parts.reversed().join(".") } else { none }
  Launch { script, module, search_path }
}
