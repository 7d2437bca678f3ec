"""What the modules of one program share: their names, and the numbering of everything in them."""

import sys

from stet import Namespace, Program

# The variable that stands for a value of no interest, such as a number. Nothing is assigned to it.
NOTHING = 0


def prefixes(name):
    """Returns "", "a" and "a.b" for "a.b.c"."""
    parts = name.split(".")
    return [".".join(parts[:count]) for count in range(len(parts))]


def join(package, name):
    return f"{package}.{name}" if package else name


def numbered(items, item):
    """Appends an item, and returns its number."""
    items.append(item)
    return len(items) - 1


def named_folder(file):
    """Returns the name of the folder that a file's module is counted from, if its path shows that."""
    folders = file.path.split("/")[: -len(file.module.split("."))]
    return folders[-1] if folders else None


class ProgramBuilder:
    def __init__(self, files):
        self.files = {file.module for file in files}
        self.named_folders = {named_folder(file) for file in files}
        self.functions, self.classes, self.sites, self.owners = [], [], [], [None]
        self.tuple_shapes = {}

        # A folder can be imported even if it has no __init__.py.
        folders = [folder for file in files for folder in prefixes(file.module)]
        self.modules = {folder: Namespace({}, NOTHING, set()) for folder in folders}

    def has(self, module):
        return module in self.files or module in self.modules

    def candidates(self, name, importer):
        """A script imports what's beside it, so any folder above it that isn't a package may be a root."""
        roots = [folder for folder in reversed(prefixes(importer)) if join(folder, "__init__") not in self.files]
        return [join(root, name) for root in roots]

    def find_module(self, parts, importer):
        """Returns the exhibit's module that the first part of an import means in `importer`, or None."""
        name, inner = parts[0], parts[1:2]
        candidates = self.candidates(name, importer)
        for found in candidates:
            is_namesake = found == importer != name  # As backends/pygame.py is, when it imports pygame.
            if not is_namesake and (found in self.files or join(found, "__init__") in self.files):
                return found

        # Python prefers any library to a folder with no __init__.py, so that has to have what's asked for.
        folders = [*candidates, ""] if name in self.named_folders else candidates
        return next((folder for folder in folders if inner and self.has(join(folder, *inner))), None)

    def find_neighbor(self, name, importer):
        """Returns what else `import name` means, unless there's a library of that name.

        That's what lies beside `importer`, since a package may be run as scripts, or any folder in a root.
        """
        folder, _, own_name = importer.rpartition(".")
        if name == own_name or name in sys.stdlib_module_names:
            return None
        found = next(filter(self.has, [join(folder, name), *self.candidates(name, importer)]), None)
        return found and found.removesuffix(".__init__")

    def finish(self):
        return Program(self.modules, self.functions, self.classes, self.sites, self.owners, self.tuple_shapes)
