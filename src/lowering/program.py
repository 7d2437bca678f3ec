"""What the modules of one program share: their names, and the numbering of everything in them."""

import sys
from itertools import accumulate, takewhile

from stet import Namespace, Program

# The variable that stands for a value of no interest, such as a number. Nothing is assigned to it.
NOTHING = 0


def prefixes(name):
    """Returns "", "a" and "a.b" for "a.b.c"."""
    parts = name.split(".")
    return [".".join(parts[:count]) for count in range(len(parts))]


def join(package, name):
    return f"{package}.{name}" if package else name


def numbered(items, item):
    """Appends an item, and returns its number."""
    items.append(item)
    return len(items) - 1


def named_folder(file):
    """Returns the name of the folder that a file's module is counted from, if its path shows that."""
    folders = file.path.split("/")[: -len(file.module.split("."))]
    return folders[-1] if folders else None


class ModuleFinder:
    def __init__(self, files, named_folders, aliases):
        self.files, self.named_folders, self.aliases = files, named_folders, aliases

        # A folder can be imported even if it has no __init__.py.
        self.folders = {*aliases, *(folder for module in [*files, *aliases] for folder in prefixes(module))}

    def names_of(self, module):
        """Returns a module's name, and the one that it was read under if it's behind a link."""
        behind = ""
        for part in module.split("."):
            behind = self.aliases.get(join(behind, part), join(behind, part))
        return module, behind

    def has_file(self, module):
        return not self.files.isdisjoint(self.names_of(module))

    def has_code(self, module):
        return self.has_file(module) or self.has_file(join(module, "__init__"))

    def has(self, module):
        return self.has_file(module) or not self.folders.isdisjoint(self.names_of(module))

    def candidates(self, name, importer):
        """A script imports what's beside it, so any folder above it that isn't a package may be a root."""
        roots = [folder for folder in reversed(prefixes(importer)) if join(folder, "__init__") not in self.files]
        return [join(root, name) for root in roots]

    def find_module(self, parts, importer):
        """Returns the exhibit's module that the first part of an import means in `importer`, or None."""
        name, inner = parts[0], parts[1:2]
        candidates = self.candidates(name, importer)
        for found in candidates:
            is_namesake = found == importer != name  # As backends/pygame.py is, when it imports pygame.
            if not is_namesake and self.has_code(found):
                return found

        # Python prefers any library to a folder with no __init__.py, so that has to have what's asked for.
        folders = [*candidates, ""] if name in self.named_folders else candidates
        return next((folder for folder in folders if inner and self.has(join(folder, *inner))), None)

    def find_neighbor(self, name, importer):
        """Returns what else `import name` means, unless there's a library of that name.

        That's what lies beside `importer`, since a package may be run as scripts, or any folder in a root.
        """
        folder, _, own_name = importer.rpartition(".")
        if name == own_name or name in sys.stdlib_module_names:
            return None
        found = next(filter(self.has, [join(folder, name), *self.candidates(name, importer)]), None)
        return found and found.removesuffix(".__init__")

    def route(self, parts, importer, level):
        """Returns the module that each part of an import means, for as long as there is one."""
        if level:
            folders = prefixes(importer)
            first = join(folders[-level], parts[0]) if parts and level <= len(folders) else None
        elif (first := self.find_module(parts, importer)) is None:
            first = self.find_neighbor(parts[0], importer)
        return [] if first is None else list(takewhile(self.has, accumulate(parts[1:], join, initial=first)))


class ProgramBuilder:
    def __init__(self, files, links):
        read, named_folders = {file.module for file in files}, {named_folder(file) for file in files}
        self.aliases = {link.module: link.read_as for link in links if link.read_as is not None}
        self.unread_links = {link.module: link.path for link in links if link.read_as is None}
        self.finder = ModuleFinder(read, named_folders, self.aliases)

        # What's behind the other links can't be seen, so each may be a package.
        unread = {join(module, "__init__") for module in self.unread_links}
        self.link_finder = ModuleFinder(read | unread, named_folders, self.aliases)

        self.functions, self.classes, self.sites, self.owners = [], [], [], [None]
        self.tuple_shapes = {}
        self.modules = {folder: Namespace({}, NOTHING, set()) for folder in sorted(self.finder.folders)}

    def link_needed_by(self, module, names, importer, level):
        """Returns the unread link that `from module import names` leads into, unless it finds what was read."""
        parts = [*module, *names]
        found = self.finder.route(parts, importer, level)
        for depth, step in enumerate(self.link_finder.route(parts, importer, level)):
            if link := next(filter(None, map(self.unread_links.get, self.finder.names_of(step))), None):
                finds_member = depth < len(found) == len(module) and self.finder.has_code(found[-1])
                return None if len(found) == len(parts) or finds_member else link
        return None

    def finish(self):
        return Program(self.modules, self.aliases, self.functions, self.classes, self.sites, self.owners, self.tuple_shapes)
