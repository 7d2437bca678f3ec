"""Reads a class's definition."""

import ast

from stet import Class, Step

from .dataclass_fields import dataclass_decorator, fields_in, gets_initializer
from .functions import decorate_and_bind
from .program import NOTHING, numbered
from .syntax import spell


def read_class(reader, node):
    bases = [reader.value(base) for base in node.bases]
    keywords = {keyword.arg: reader.value(keyword.value) for keyword in node.keywords}
    outer, scope = reader.scope, reader.scope.enter(node, node.name, None)
    scope.class_id = numbered(reader.program.classes, None)
    generated = add_dataclass_methods(reader, node, scope)
    fields = fields_in(node, scope)
    definition = reader.program.classes[scope.class_id] = Class(
        name=scope.name,
        site=reader.site(node, f"class {node.name}"),
        namespace=namespace_of(node, scope, fields),
        bases=[scope.new_variable() for _ in bases],
        sure_members={*map(scope.mangle, surely_bound(node.body)), *generated},
        metaclass=scope.new_variable(),
        is_dataclass=bool(dataclass_decorator(node)),
        fields=fields,
    )
    assign_bases(reader, definition, bases)
    reader.assign(definition.metaclass, keywords.get("metaclass", NOTHING))

    reader.scope = scope
    reader.visit_all(node.body)
    reader.scope = outer
    decorate_and_bind(reader, node, reader.compute(Step.define_class, scope.class_id))


def add_dataclass_methods(reader, node, scope):
    """Defines what the dataclass decorator would write, and returns those names."""
    if not gets_initializer(node, scope):
        return []
    scope.variables["__init__"] = scope.new_variable()
    reader.steps.append(Step.define_initializer(scope.variables["__init__"], scope.class_id))
    return ["__init__"]


def namespace_of(node, scope, fields):
    """A named tuple's defaults don't stay in its class, as a dataclass's do."""
    is_tuple = any(spell(base).split(".")[-1] == "NamedTuple" for base in node.bases)
    return scope.namespace(without=fields if is_tuple else ())


def assign_bases(reader, definition, bases):
    """The tracer gets them all in one variable, and also each in its own, for their order."""
    reader.assign(definition.namespace.bases, reader.any_of(bases))
    for variable, base in zip(definition.bases, bases):
        reader.assign(variable, base)


def surely_bound(body):
    """Yields the names that some statements bind, whichever branches they take."""
    for line in body:
        match line:
            case ast.FunctionDef(name) | ast.AsyncFunctionDef(name) | ast.ClassDef(name):
                yield name
            case ast.AnnAssign(ast.Name(name), _, ast.expr()):
                yield name
            case ast.Assign(targets):
                yield from (target.id for target in targets if isinstance(target, ast.Name))
