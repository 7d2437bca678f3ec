"""Reads a class's annotations as the dataclass decorator would."""

import ast
import re

from stet import Field, Passing

from .program import NOTHING


def last_name(node):
    """Returns ClassVar for typing.ClassVar[int], quoted or not, and dataclass for dataclass(eq=False)."""
    return re.match(r"'?([\w.]*)", ast.unparse(node))[1].rpartition(".")[2]


def option(call, name, default):
    for keyword in call.keywords if isinstance(call, ast.Call) else []:
        if keyword.arg == name and isinstance(keyword.value, ast.Constant):
            return keyword.value.value
    return default


def dataclass_decorator(node):
    return next((decorator for decorator in node.decorator_list if last_name(decorator) == "dataclass"), None)


def gets_initializer(node, scope):
    decorator = dataclass_decorator(node)
    return decorator and option(decorator, "init", True) and "__init__" not in scope.variables


def fields_in(node, scope):
    fields, is_keyword_only = {}, option(dataclass_decorator(node), "kw_only", False)
    for line in node.body:
        if not (isinstance(line, ast.AnnAssign) and isinstance(line.target, ast.Name)):
            continue
        name, annotation = scope.mangle(line.target.id), last_name(line.annotation)
        if annotation == "KW_ONLY":
            is_keyword_only = True
            continue
        if annotation == "ClassVar" or not option(line.value, "init", True):
            passing = Passing.not_passed
        else:
            passing = Passing.keyword_only if option(line.value, "kw_only", is_keyword_only) else Passing.positional
        fields[name] = Field(scope.variables.get(name, NOTHING), passing, annotation == "InitVar")
    return fields
