// Finds and reads the Python files that the command line names.
import cli
import io
import ./python { SourceFile }

pub data BadSource { message: Text }

pub fn read_all(named: [cli.File]) -> List<SourceFile> {
  var files = Map<Text, SourceFile>()
  for source in named {
    is_folder = io.stat(source.path()) is some(stat) and stat.kind is :folder
    found: List<SourceFile> = if is_folder { read_folder(source) } else { [read_file(source)] }
    for file in take found {
      if files.get(file.module) is some(other) {
        fail BadSource { message: "{other.path} and {file.path} are both the module {file.module}" }
      }

      files[file.module] = file
    }
  }

  files.values()
}

fn read_file(file: cli.File) -> SourceFile {
  SourceFile {
    path: file.text(),
    module: module_name(last_part(file.text())),
    contents: io.read(file.path()),
  }
}

fn read_folder(folder: cli.File) -> List<SourceFile> {
  listed = io
    .walk(folder.path(), below => not is_skipped(last_part(below)))
    .filter(entry => entry.stat.kind is not :folder and not is_skipped(last_part(entry.name)))
  for entry in listed {
    if entry.stat.kind is :link and not is_python(entry.name) {
      io.print_error("thread-boundaries: not following the link {entry.name}, in {folder.text()}")
    }
  }

  entries = listed.filter(entry => is_python(entry.name))
  if entries.is_empty() {
    fail BadSource { message: "{folder.text()} has no Python files" }
  }

  path = folder.text().trim_suffix("/")
  is_package = entries.any(entry => entry.name == "__init__.py")
  if is_package and last_part(path) is "" | "." | ".." {
    fail BadSource {
      message: "{folder.text()} is a package, so give a path that ends with its name",
    }
  }

  package = if is_package { "{last_part(path)}/" } else { "" }
  var files = List<SourceFile>()
  for entry in entries {
    files.push(SourceFile {
      path: if path == "." { entry.name } else { "{path}/{entry.name}" },
      module: module_name("{package}{entry.name}"),
      contents: io.read(entry.path),
    })
  }

  files
}

fn is_python(name: Str) -> Bool { name.ends_with(".py") or name.ends_with(".pyw") }

// Hidden files and installed libraries aren't the exhibit's code.
fn is_skipped(name: Str) -> Bool { name.starts_with(".") or name == "site-packages" }

fn last_part(path: Str) -> Str { path.cut_last('/').1 else path }

// A dot in a file's or a folder's name would read as a package, so it's replaced.
fn module_name(path: Str) -> Text { path.trim_suffix(".py").replace(".", "_").replace("/", ".") }

expect module_name("v1.2/sensors/__init__.py") == "v1_2.sensors.__init__"
