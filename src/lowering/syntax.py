"""Reads what's written out in a piece of the tree: its spelling, a key, a position or a span."""

import ast

from stet import Selector, Span


def spell(node):
    """Returns a short form of an expression, such as self.labels[].config."""
    match node:
        case ast.Name():
            return node.id
        case ast.Attribute():
            return f"{spell(node.value)}.{node.attr}"
        case ast.Call():
            return f"{spell(node.func)}()"
        case ast.Subscript():
            return f"{spell(node.value)}[]"
    return "(…)"


def literal_key(node):
    match node:
        case ast.Constant(str() as text):
            return Selector.keyword(text.encode(errors="backslashreplace").decode())
    return None


def literal_index(node):
    match node:
        case ast.Constant(int() as index) if index < 2**32:
            return int(index)
        case ast.UnaryOp(ast.USub(), ast.Constant(int() as index)) if index < 2**32:
            return -index
    return None


def literal_position(node):
    index = literal_index(node)
    return None if index is None or index < 0 else Selector.position(index)


def literal_span(node):
    """Returns what an index or a slice takes, if its numbers are written out."""
    match node:
        case ast.Slice(lower, upper, None):
            start, stop = literal_index(lower) if lower else 0, literal_index(upper)
            return None if start is None or (upper and stop is None) else Span(start, stop)
    index = literal_index(node)
    return None if index is None else Span(index, index + 1 or None)


def positions(elements):
    """Pairs each element of a tuple with its position, which isn't known from the first * on."""
    is_known = True
    for at, element in enumerate(elements):
        is_known = is_known and not isinstance(element, ast.Starred)
        yield Selector.position(at) if is_known else None, element


def spans(targets):
    """Returns what each target of an unpacking takes. From a * on, that's counted from the end."""
    count = len(targets)
    star = next((at for at, each in enumerate(targets) if isinstance(each, ast.Starred | ast.MatchStar)), count)
    return [Span(at if at <= star else at - count, at + 1 if at < star else at + 1 - count or None) for at in range(count)]
