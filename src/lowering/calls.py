"""Reads calls. A few built-ins depend on how or where they're written, and so get steps of their own."""

import ast

from stet import Arguments, Attribute, Purpose, Step

from .containers import sequence
from .field_names import row_in, shape_in
from .program import NOTHING
from .syntax import positions, spell


def read_call(reader, node, purpose=Purpose.compute):
    if (result := read_builtin(reader, node, purpose)) is not None:
        return result
    shape = shape_in(node, reader.constants)
    callee, arguments = reader.value(node.func), read_arguments(reader, node, row_in(node, shape))
    site = reader.site(node.func, spell(node), purpose)
    if shape:
        reader.program.tuple_shapes[site] = shape
    return reader.compute(Step.call, callee, arguments, site)


def read_arguments(reader, call, row):
    """`row` is the argument, if any, that fills a named tuple. Even a list keeps its positions there."""

    def value(node):
        return sequence(reader, node.elts, True) if node is row and isinstance(node, ast.List) else reader.value(node)

    plain = [argument for position, argument in positions(call.args) if position]
    positional = [value(argument) for argument in plain]
    match call.args[len(plain) :]:
        case []:
            spread = []
        case [starred]:
            spread = [reader.value(starred.value)]
        case several:
            spread = [sequence(reader, several)]
    keywords = [(keyword.arg, value(keyword.value)) for keyword in call.keywords]
    spread += [source for name, source in keywords if not name]
    return Arguments(positional, [(name, source) for name, source in keywords if name], spread)


def read_builtin(reader, node, purpose):
    """Returns None if the call is an ordinary one."""
    match node:
        case ast.Call(ast.Name("super")) if reader.scope.method:
            return read_super(reader, node.args)
        case ast.Call(ast.Name("type"), [instance]) if not reader.scope.find("type"):
            return reader.member(reader.value(instance), "__class__", spell(node), node)
        case ast.Call(ast.Attribute(ast.Name("object"), "__setattr__"), [_, ast.Constant(), _]):
            function = ast.copy_location(ast.Name("setattr"), node.func)
            return read_call(reader, ast.copy_location(ast.Call(function, node.args, []), node), purpose)
        case ast.Call(ast.Name("getattr" | "setattr" as function), [_, ast.Constant(str() as name), *_]):
            if name.isidentifier() and not reader.scope.find(function):
                return read_reflection(reader, node)
    return None


def read_super(reader, arguments):
    class_scope, own_receiver = reader.scope.method
    if len(arguments) != 2:
        return reader.compute(Step.load_super, class_scope.class_id, own_receiver)
    named, receiver = arguments[0], reader.value(arguments[1])
    if spell(named) in (class_scope.class_name, "__class__"):
        return reader.compute(Step.load_super, class_scope.class_id, receiver)
    return reader.compute(Step.load_named_super, class_scope.class_id, receiver, reader.value(named))


def read_reflection(reader, node):
    """Does getattr or setattr, for a name that's written out."""
    owner, name, *rest = node.args
    spelling = f"{spell(owner)}.{name.value}"
    attribute = Attribute(reader.value(owner), name.value, spelling, reader.site(node, spelling))
    last_argument = reader.any_of([reader.value(each) for each in rest])
    if node.func.id == "getattr":
        return reader.any_of([reader.compute(Step.get_attribute, attribute), last_argument])
    reader.steps.append(Step.set_attribute(attribute, last_argument))
    return NOTHING
