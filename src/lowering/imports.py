"""Reads imports, each of which may mean one of the exhibit's modules or a library."""

import ast
import sys

from stet import InvalidSource, Step

from .program import prefixes


def read_import(reader, node):
    for alias in node.names:
        parts = alias.name.split(".")
        refuse_unread_link(reader, node, parts)
        reader.bind(alias.asname or parts[0], import_path(reader, parts, node) if alias.asname else import_first(reader, parts))


def read_import_from(reader, node):
    parts = node.module.split(".") if node.module else []
    for alias in node.names:
        if alias.name == "*":
            refuse_unread_link(reader, node, parts, [], node.level)
            reader.assign(reader.scope.bases, import_path(reader, parts, node, node.level))
        else:
            refuse_unread_link(reader, node, parts, [alias.name], node.level)
            reader.bind(alias.asname or alias.name, import_path(reader, [*parts, alias.name], node, node.level))


def keep_star_imports(reader, tree):
    """A name that the module binds may hold what a star import gave it, unless it's plainly redefined."""
    defined = {line.name for line in tree.body if isinstance(line, ast.FunctionDef | ast.AsyncFunctionDef | ast.ClassDef)}
    for name, variable in reader.scope.variables.items():
        if name not in defined:
            reader.steps.append(Step.inherit(variable, reader.scope.bases, name))


def import_first(reader, parts):
    name = parts[0]
    own = reader.program.finder.find_module(parts, reader.file.module)
    if own is None:
        neighbor = reader.program.finder.find_neighbor(name, reader.file.module)
        return reader.compute(Step.load_neighbor, neighbor, name) if neighbor else reader.compute(Step.load_library, name)
    module = reader.compute(Step.load_module, own)
    if own != name:
        # That only hides a library if a script is run from the right folder, so it may be either.
        is_standard = name in sys.stdlib_module_names
        reader.steps.append(Step.load_library(module, name) if is_standard else Step.load_neighbor(module, own, name))
    return module


def import_path(reader, parts, node, level=0):
    folders = prefixes(reader.file.module)
    if level > len(folders):
        return reader.compute(Step.load_library, "." * level)
    if level:
        module, done = reader.compute(Step.load_module, folders[-level]), 0
    else:
        module, done = import_first(reader, parts), 1
    for at in range(done, len(parts)):
        module = reader.member(module, parts[at], ".".join(parts[: at + 1]), node)
    return module


def refuse_unread_link(reader, node, module, names=(), level=0):
    if link := reader.program.link_needed_by(module, names, reader.file.module, level):
        reason = f"this import leads into the link {link}, so name that as a source too"
        raise InvalidSource(reader.file.path, node.lineno, reason)
