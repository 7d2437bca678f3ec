"""Reads assignments, and the patterns of a match, which assign to names too."""

import ast

from stet import Step

from .operators import augment
from .program import NOTHING
from .syntax import literal_key, positions, spans


def read_assignment(reader, node):
    source = reader.value(node.value)
    for target in node.targets:
        store(reader, target, source)


def read_annotated(reader, node):
    if node.value:
        store(reader, node.target, reader.value(node.value))


def read_augmented(reader, node):
    # The target is only visited once, since it may have a call or a lambda in it.
    match node.target:
        case ast.Attribute():
            attribute = reader.attribute(node.target)
            before = reader.compute(Step.get_attribute, attribute)
            reader.steps.append(Step.set_attribute(attribute, augment(reader, before, node)))
        case ast.Subscript(value=written, slice=key):
            owner, key_source = reader.value(written), reader.value(key)
            before = reader.compute(Step.get_item, reader.special(owner, "__getitem__", written), literal_key(key), None)
            reader.put(owner, augment(reader, before, node), written, literal_key(key), key_source)
        case _:
            store(reader, node.target, augment(reader, reader.value(node.target), node))


def read_walrus(reader, node):
    source = reader.value(node.value)
    store(reader, node.target, source)
    return source


def store(reader, target, source):
    match target:
        case ast.Name(name) if may_be_enum_member(reader, name):
            site = reader.site(target, f"{reader.scope.class_name}.{name}")
            reader.bind(name, reader.compute(Step.define_member, reader.scope.class_id, name, source, site))
        case ast.Name():
            reader.bind(target.id, source)
        case ast.Attribute():
            attribute, method = reader.attribute(target), reader.scope.method
            reader.steps.append(Step.set_attribute(attribute, source))
            if method and attribute.owner == method.receiver:
                method.class_scope.own_names.add(attribute.name)
        case ast.Subscript(slice=ast.Slice()):
            reader.visit(target.slice)
            reader.put(reader.value(target.value), reader.iterate(source, target), target.value)
        case ast.Subscript(slice=key):
            reader.put(reader.value(target.value), source, target.value, literal_key(key), reader.value(key))
        case ast.Tuple() | ast.List():
            for (position, element), span in zip(positions(target.elts), spans(target.elts)):
                store(reader, element, reader.iterate(source, target, position, span))
        case ast.Starred():
            rest = reader.compute(Step.make_container, False)
            reader.steps.append(Step.add_entry(rest, None, NOTHING, source))
            store(reader, target.value, rest)


def may_be_enum_member(reader, name):
    is_reserved = name.startswith("__") or (len(name) > 2 and name[0] == name[-1] == "_")
    return reader.scope.is_class and reader.program.classes[reader.scope.class_id].bases and not is_reserved


def read_match(reader, node):
    subject = reader.value(node.subject)
    for case in node.cases:
        capture(reader, case.pattern, subject)
        reader.value(case.guard)
        reader.visit_all(case.body)


def capture(reader, pattern, source):
    match pattern:
        case ast.MatchAs(inner, name):
            capture(reader, inner, source)
            if name:
                reader.bind(name, source)
        case ast.MatchOr(choices):
            for inner in choices:
                capture(reader, inner, source)
        case ast.MatchSequence(parts) | ast.MatchMapping(_, parts):
            method = reader.special(source, "__getitem__", pattern)
            for inner, span in zip(parts, spans(parts)):
                if isinstance(inner, ast.MatchStar):
                    capture(reader, inner, reader.compute(Step.copy_container, source, span))
                else:
                    capture(reader, inner, reader.compute(Step.get_item, method, None, span))
        case ast.MatchStar(str() as name):
            reader.bind(name, source)
        case ast.MatchClass(_, positional, names, parts):
            for position, inner in enumerate(positional):
                capture(reader, inner, reader.compute(Step.get_tuple_field, source, position))
            for name, inner in zip(names, parts):
                capture(reader, inner, reader.member(source, name, name, inner))
