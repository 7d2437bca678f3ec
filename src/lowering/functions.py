"""Reads definitions of functions and lambdas. A module's top level counts as a function too."""

import ast

from stet import Arguments, Function, FunctionKind, Parameter, Place, Purpose, Site, Step

from .program import numbered
from .syntax import spell


def read_def(reader, node):
    is_static = any(spell(decorator) in ("staticmethod", "classmethod") for decorator in node.decorator_list)
    is_method = reader.scope.is_class and not is_static
    kind = FunctionKind.method(reader.scope.class_id) if is_method else FunctionKind.plain
    decorate_and_bind(reader, node, define_function(reader, node, node.name, kind))


def read_lambda(reader, node):
    return define_function(reader, node, "<lambda>", FunctionKind.plain)


def define_function(reader, node, name, kind):
    site = reader.site(node, name)  # Threads are ordered by their sites, so this comes before those inside.
    variable, args = reader.scope.find(name), node.args
    defaults = [(parameter.arg, reader.value(default)) for parameter, default in defaults_in(args)]

    number = numbered(reader.program.functions, None)
    outer = reader.scope, reader.steps, reader.returned
    scope = reader.scope.enter(node, name, number)
    reader.scope, reader.steps, reader.returned = scope, [], scope.new_variable()
    for parameter, default in defaults:
        reader.bind(parameter, default)
    if isinstance(node, ast.Lambda):
        # A lambda that's just a call is usually there for the call's effect.
        reader.assign(reader.returned, reader.value_for(Purpose.act, node.body))
    else:
        reader.visit_all(node.body)

    reader.program.functions[number] = Function(
        name=scope.name,
        site=site,
        variable=variable,
        kind=kind,
        is_lazy=is_lazy(node),
        has_while_loop=any(isinstance(inner, ast.While) for inner in own_nodes(node)),
        parameters=parameters_in(args, scope),
        more_positional=args.vararg and scope.find(args.vararg.arg),
        more_named=args.kwarg and scope.find(args.kwarg.arg),
        returned=reader.returned,
        steps=reader.steps,
    )
    reader.scope, reader.steps, reader.returned = outer
    return reader.compute(Step.define, number)


def top_level(reader):
    """Returns the function that has a module's own steps."""
    name = reader.scope.name
    return Function(
        name=name,
        site=numbered(reader.program.sites, Site(Place(reader.file.path, 1, 1), name, Purpose.compute)),
        variable=None,
        kind=FunctionKind.top_level,
        is_lazy=False,
        has_while_loop=False,
        parameters=[],
        more_positional=None,
        more_named=None,
        returned=reader.returned,
        steps=reader.steps,
    )


def decorate_and_bind(reader, node, defined):
    for written in reversed(node.decorator_list):
        decorator = reader.value_for(Purpose.make_decorator, written)
        site = reader.site(written, f"@{spell(written)}", Purpose.decorate)
        defined = reader.compute(Step.call, decorator, Arguments([defined], [], []), site)
    reader.bind(node.name, defined)


def defaults_in(args):
    positional = [*args.posonlyargs, *args.args]
    return [*zip(reversed(positional), reversed(args.defaults)), *zip(args.kwonlyargs, args.kw_defaults)]


def parameters_in(args, scope):
    placed = [*enumerate([*args.posonlyargs, *args.args]), *((None, each) for each in args.kwonlyargs)]
    return [
        Parameter(None if each in args.posonlyargs else scope.mangle(each.arg), position, scope.find(each.arg))
        for position, each in placed
    ]


def own_nodes(function):
    """Yields what's in a function, apart from what's in the functions inside it."""
    waiting = list(ast.iter_child_nodes(function))
    while waiting:
        yield (node := waiting.pop())
        if not isinstance(node, ast.FunctionDef | ast.AsyncFunctionDef | ast.Lambda):
            waiting.extend(ast.iter_child_nodes(node))


def is_lazy(function):
    has_yield = any(isinstance(node, ast.Yield | ast.YieldFrom) for node in own_nodes(function))
    return has_yield or isinstance(function, ast.AsyncFunctionDef)
