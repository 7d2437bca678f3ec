"""Says which variable a name means, by the scopes that symtable finds."""

import ast
import copy
import symtable
from collections import namedtuple

from stet import Namespace

from .program import numbered

Method = namedtuple("Method", "class_scope receiver")

# The tables of lambdas on one line can't be told apart, so a lambda's names come from the tree.
[EMPTY_LAMBDA] = symtable.symtable("lambda: None", "<exhibit>", "eval").get_children()


def parameters_of(node):
    args = node.args
    every = [*args.posonlyargs, *args.args, args.vararg, *args.kwonlyargs, args.kwarg]
    return [parameter.arg for parameter in every if parameter]


def definitions_in(table):
    """Yields the tables of the functions and classes in a scope, even those with type parameters."""
    for child in table.get_children():
        if child.get_type() in ("function", "class"):
            yield child
        else:
            yield from definitions_in(child)


def assigned_in(expression):
    """Yields the names that := binds, apart from those in the bodies of lambdas."""
    if isinstance(expression, ast.NamedExpr):
        yield expression.target.id
    for part in [expression.args] if isinstance(expression, ast.Lambda) else ast.iter_child_nodes(expression):
        yield from assigned_in(part)


def assigned_globals(table):
    for child in table.get_children():
        for symbol in child.get_symbols():
            if symbol.is_declared_global() and (symbol.is_assigned() or symbol.is_imported()):
                yield symbol.get_name()
        yield from assigned_globals(child)


def names_bound_in(table):
    symbols = table.get_symbols()
    bound = [symbol for symbol in symbols if symbol.is_assigned() or symbol.is_imported() or symbol.is_parameter()]
    if table.get_type() == "module":
        return [symbol.get_name() for symbol in bound] + list(assigned_globals(table))
    return [symbol.get_name() for symbol in bound if not (symbol.is_declared_global() or symbol.is_nonlocal())]


class Scope:
    """A module, a class or a function. `owner` is the function whose calls each get their own variables."""

    def __init__(self, program, table, name, parent=None, owner=None):
        self.program, self.name, self.owner = program, name, owner
        self.module = parent.module if parent else self

        # What's nested in a class doesn't see the class's names.
        self.enclosing = parent.enclosing if parent and parent.is_class else parent
        self.is_class = table.get_type() == "class"
        self.class_name = table.get_name() if self.is_class else parent and parent.class_name
        self.class_id = None  # A class's number in the program.
        self.method = parent and parent.method  # The nearest method's class and first parameter.
        self.bases, self.own_names = self.new_variable(), set()
        self.variables = {bound: self.new_variable() for bound in names_bound_in(table)}
        self.globals = {symbol.get_name() for symbol in table.get_symbols() if symbol.is_declared_global()}
        self.children = {(child.get_lineno(), child.get_name()): child for child in definitions_in(table)}

    def new_variable(self):
        return numbered(self.program.owners, self.owner)

    def enter(self, node, name, owner):
        """Returns the scope of a def, a lambda or a class that's written in this one."""
        is_lambda = isinstance(node, ast.Lambda)
        parameters = [] if isinstance(node, ast.ClassDef) else parameters_of(node)
        table = EMPTY_LAMBDA if is_lambda else self.children[node.lineno, node.name]
        scope = Scope(self.program, table, f"{self.name}.{name}", self, owner)
        if is_lambda:
            names = [*parameters, *assigned_in(node.body)]
            scope.variables = {self.mangle(bound): scope.new_variable() for bound in names}
        if self.is_class and parameters:
            scope.method = Method(self, scope.find(parameters[0]))
        return scope

    def enter_comprehension(self, node):
        """Python's versions differ on whether one has a table, so its names come from the tree."""
        scope = copy.copy(self)
        scope.enclosing, scope.is_class, scope.globals = self, False, set()
        parts = [part for loop in node.generators for part in ast.walk(loop.target)]
        names = [part.id for part in parts if isinstance(part, ast.Name) and isinstance(part.ctx, ast.Store)]
        scope.variables = {self.mangle(name): self.new_variable() for name in names}
        return scope

    def namespace(self, without=()):
        members = {name: variable for name, variable in self.variables.items() if name not in without}
        return Namespace(members, self.bases, self.own_names)

    def mangle(self, name):
        """Inside a class C, Python spells __x as _C__x."""
        prefix = (self.class_name or "").lstrip("_")
        is_private = name.startswith("__") and not name.endswith("__")
        return f"_{prefix}{name}" if prefix and is_private else name

    def find(self, name):
        """Returns a name's variable, or None if the module never binds it."""
        name, scope = self.mangle(name), self
        while scope:
            if name in scope.globals:
                return self.module.variables.get(name)
            if name in scope.variables:
                return scope.variables[name]
            scope = scope.enclosing
        return None
