"""Reads the code that makes containers, takes their items or loops over them."""

import ast

from stet import Attribute, Purpose, Step

from .assignments import store
from .program import NOTHING
from .syntax import literal_key, literal_position, literal_span, positions


def read_sequence(reader, node):
    return sequence(reader, node.elts, isinstance(node, ast.Tuple))


def sequence(reader, elements, is_tuple=False):
    container = reader.compute(Step.make_container, False)
    for position, element in positions(elements):
        source = reader.value(element)
        if source != NOTHING:
            reader.steps.append(Step.add_entry(container, position if is_tuple else None, NOTHING, source))
    return container


def read_starred(reader, node):
    return reader.iterate(reader.value(node.value), node.value)


def read_dict(reader, node):
    container = reader.compute(Step.make_container, True)
    for key, value in zip(node.keys, node.values):
        if key:
            reader.steps.append(Step.add_entry(container, literal_key(key), reader.value(key), reader.value(value)))
        else:
            reader.steps.append(Step.copy_container(container, reader.value(value), None))
    return container


def read_subscript(reader, node):
    owner, key_source = reader.value(node.value), reader.value(node.slice)
    if isinstance(node.ctx, ast.Del):
        return reader.operate(owner, "delitem", key_source, node.value)
    span = literal_span(node.slice)
    if isinstance(node.slice, ast.Slice):
        return reader.compute(Step.copy_container, owner, span)
    key = literal_key(node.slice) or literal_position(node.slice)
    return reader.compute(Step.get_item, reader.special(owner, "__getitem__", node.value), key, span)


def read_for(reader, node):
    method = reader.special(reader.value_for(Purpose.repeat, node.iter), "__iter__", node.iter, Purpose.repeat)
    store(reader, node.target, reader.compute(Step.iterate, method, None, None))
    reader.visit_all([*node.body, *node.orelse])


def read_comprehension(reader, node):
    outer, inner = reader.scope, reader.scope.enter_comprehension(node)
    first = node.generators[0]
    start = reader.special(reader.value(first.iter), "__iter__", first.iter)
    item = reader.compute(Step.iterate, start, None, None)
    reader.scope, first_step = inner, len(reader.steps)  # The first iterable is evaluated outside, and at once.
    for loop in node.generators:
        store(reader, loop.target, item if loop is first else reader.iterate(reader.value(loop.iter), loop.iter))
        reader.visit_all(loop.ifs)
    is_dict = isinstance(node, ast.DictComp)
    result = reader.visit(ast.Dict([node.key], [node.value])) if is_dict else sequence(reader, [node.elt])
    if isinstance(node, ast.GeneratorExp):
        reader.steps.append(Step.iterate(item, Attribute(start.owner, "__next__", start.spelling, start.site), None, None))
        reader.steps.append(Step.repeat_for_items(result, first_step))
    reader.scope = outer
    return result
