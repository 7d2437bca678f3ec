"""What the modules of one program share: their names, and the numbering of everything in them."""

import sys

from stet import Namespace, Program

# The variable that stands for a value of no interest, such as a number. Nothing is assigned to it.
NOTHING = 0


def prefixes(name):
    """Returns "", "a" and "a.b" for "a.b.c"."""
    parts = name.split(".")
    return [".".join(parts[:count]) for count in range(len(parts))]


def join(package, name):
    return f"{package}.{name}" if package else name


def numbered(items, item):
    """Appends an item, and returns its number."""
    items.append(item)
    return len(items) - 1


class ProgramBuilder:
    def __init__(self, file_modules):
        self.files = set(file_modules)
        self.functions, self.classes, self.sites, self.owners = [], [], [], [None]
        self.tuple_shapes = {}

        # A folder can be imported even if it has no __init__.py.
        folders = [folder for name in file_modules for folder in prefixes(name)]
        self.modules = {folder: Namespace({}, NOTHING, set()) for folder in folders}

    def find_module(self, name, importer):
        """Returns the exhibit's module that `import name` surely means in `importer`, or None.

        A script imports what's beside it, so any folder above it that isn't a package may be a root.
        """
        for folder in reversed(prefixes(importer)):
            found = join(folder, name)
            is_root = join(folder, "__init__") not in self.files
            if is_root and (found in self.files or found in self.modules):
                return found
        return None

    def find_neighbor(self, name, importer):
        """Returns the module beside `importer` that `import name` means if a package is run as scripts."""
        folder, _, own_name = importer.rpartition(".")
        found = join(folder, name)
        if name == own_name or name in sys.stdlib_module_names:
            return None
        return found.removesuffix(".__init__") if found in self.files or found in self.modules else None

    def finish(self):
        return Program(self.modules, self.functions, self.classes, self.sites, self.owners, self.tuple_shapes)
