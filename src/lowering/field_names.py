"""Reads a named tuple's field names from the call that defines it. No other text is followed."""

import ast
import keyword
from collections import Counter

from stet import TupleShape


def constants_in(nodes):
    """Returns what's assigned to each name that nothing else in the module binds or may change."""
    assigned, changes = {}, Counter()
    for node in nodes:
        match node:
            case ast.Assign([ast.Name(name)], value) | ast.AnnAssign(ast.Name(name), _, value):
                assigned[name] = value
            case ast.Name(name, ast.Store()) | ast.arg(name) | ast.Subscript(ast.Name(name), _, ast.Store() | ast.Del()):
                changes[name] += 1
            case ast.Attribute(ast.Name(name), method) if method != "split":
                changes[name] += 1
            case ast.alias(name, alias):
                changes[alias or name] += 1
    return {name: value for name, value in assigned.items() if changes[name] == 1}


def name_in(node):
    match node:
        # typing.NamedTuple takes pairs of a name and a type.
        case ast.Constant(str() as name) | ast.Tuple([ast.Constant(str() as name), _]):
            return name
    return ""


def names_in(node, constants):
    match node:
        case ast.Constant(str() as text):
            return text.replace(",", " ").split()
        case ast.List(elements) | ast.Tuple(elements):
            return [name_in(element) for element in elements]
        case ast.Call(ast.Attribute(text, "split"), [] | [ast.Constant(" " | "," | ", ")], []):
            return names_in(text, constants)
        case ast.Name(name) if name in constants:
            return names_in(constants[name], {})
    return []


def passed_as(call, name):
    return next((each.value for each in call.keywords if each.arg == name), None)


def shape_in(call, constants):
    """Returns the fields that a call would define, if it's namedtuple's. Only the tracer can tell."""
    names = names_in(call.args[1] if len(call.args) > 1 else passed_as(call, "field_names"), constants)
    are_kept = all(name.isidentifier() and not keyword.iskeyword(name) for name in names)
    if not names or not are_kept or len(set(names)) < len(names):
        return None
    match passed_as(call, "defaults"):
        case ast.List(values) | ast.Tuple(values) if not any(isinstance(each, ast.Starred) for each in values):
            return TupleShape(names, len(values))
    return TupleShape(names, None)


def row_in(call, shape):
    """Returns the argument that may fill a named tuple by position: _make's row, or a definition's defaults."""
    match call:
        case ast.Call(ast.Attribute(attr="_make"), [row]):
            return row
    return shape and passed_as(call, "defaults")
