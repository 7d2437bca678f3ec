// Finds and reads the Python files that the command line names.
import cli
import file_details
import io
import system
import ./python { FolderLink, SourceFile }

pub data BadSource { message: Text }

pub data Exhibit { files: List<SourceFile>, links: List<FolderLink> = [] }

pub fn read_all(named: [cli.File]) -> Exhibit {
  var files = Map<Text, SourceFile>(), links = List<FolderLink>()
  for source in named {
    found = if is_folder(source) {
      read_folder(source, named)
    } else {
      Exhibit { files: [read_file(source)] }
    }

    links += found.links
    for file in take found.files {
      if files.get(file.module) is some(other) {
        fail BadSource { message: "{other.path} and {file.path} are both the module {file.module}" }
      }

      files[file.module] = file
    }
  }

  Exhibit { files: files.values(), links }
}

fn is_folder(source: cli.File) -> Bool {
  io.stat(source.path()) is some(stat) and stat.kind is :folder
}

fn read_file(file: cli.File) -> SourceFile {
  SourceFile {
    path: file.text(),
    module: module_name(last_part(file.text())),
    contents: io.read(file.path()),
  }
}

fn read_folder(folder: cli.File, named: [cli.File]) -> Exhibit {
  listed = io
    .walk(folder.path(), below => not is_skipped(last_part(below)))
    .filter(entry => entry.stat.kind is not :folder and not is_skipped(last_part(entry.name)))
  unfollowed = listed.filter(entry => entry.stat.kind is :link and not is_python(entry.name))
  for entry in unfollowed {
    io.print_error("thread-boundaries: not following the link {entry.name}, in {folder.text()}")
  }

  entries = listed.filter(entry => is_python(entry.name))
  if entries.is_empty() {
    fail BadSource { message: "{folder.text()} has no Python files" }
  }

  path = folder.text().trim_suffix("/")
  is_package = entries.any(entry => entry.name == "__init__.py")
  if is_package and last_part(path) is "" | "." | ".." {
    fail BadSource {
      message: "{folder.text()} is a package, so give a path that ends with its name",
    }
  }

  package = if is_package { "{last_part(path)}/" } else { "" }
  prefix = if path == "." { "" } else { "{path}/" }
  var files = List<SourceFile>(), links = List<FolderLink>()
  for entry in entries {
    files.push(SourceFile {
      path: "{prefix}{entry.name}",
      module: module_name("{package}{entry.name}"),
      contents: io.read(entry.path),
    })
  }

  for entry in unfollowed {
    links.push(FolderLink {
      path: "{prefix}{entry.name}",
      module: module_name("{package}{entry.name}"),
      read_as: package_behind(entry, folder, named),
    })
  }

  Exhibit { files, links }
}

// Returns what a link in `folder` is read as, if it or its target is among the sources. The limits
// don't let a link be followed out of its folder, even to see where it ends, so paths are compared.
fn package_behind(link: io.WalkEntry, folder: cli.File, named: [cli.File]) -> Text? {
  stored = system.decode_file_name(file_details.link_target(link.path))
  start = if stored.starts_with("/") { "" } else { "{io.real_path(folder.path())}/{link.name}/../" }
  ends = [normalized("{folder.text()}/{link.name}"), normalized("{start}{stored}")]
  for source in named {
    if not is_folder(source) { continue }
    if ends.has(normalized(source.text())) or ends.has(io.real_path(source.path())) {
      is_package = io.exists("{source.path()}/__init__.py")
      return if is_package { module_name(last_part(normalized(source.text()))) } else { "" }
    }
  }

  none
}

fn normalized(path: Str) -> Text {
  var parts = List<Str>()
  for part in path.split('/') {
    if part == ".." and parts.last() is some(last) and last != ".." {
      _ = parts.pop()
    } else if part is not "" | "." {
      parts.push(part)
    }
  }

  if path.starts_with("/") { "/" + parts.join("/") } else { parts.join("/") }
}

expect normalized("/hall/kiosk/common/.././../shared/") == "/hall/shared"
expect normalized("./../../kiosk//common") == "../../kiosk/common"

fn is_python(name: Str) -> Bool { name.ends_with(".py") or name.ends_with(".pyw") }

// Hidden files and installed libraries aren't the exhibit's code.
fn is_skipped(name: Str) -> Bool { name.starts_with(".") or name == "site-packages" }

fn last_part(path: Str) -> Str { path.cut_last('/').1 else path }

// A dot in a file's or a folder's name would read as a package, so it's replaced.
fn module_name(path: Str) -> Text { path.trim_suffix(".py").replace(".", "_").replace("/", ".") }

expect module_name("v1.2/sensors/__init__.py") == "v1_2.sensors.__init__"
