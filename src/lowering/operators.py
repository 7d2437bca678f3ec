"""Reads the operators that may call one of the exhibit's methods, or join two containers."""

import ast

from stet import Step

OPERATORS = {
    ast.Add: "add", ast.Sub: "sub", ast.Mult: "mul", ast.MatMult: "matmul", ast.Div: "truediv",
    ast.FloorDiv: "floordiv", ast.Mod: "mod", ast.Pow: "pow", ast.LShift: "lshift", ast.RShift: "rshift",
    ast.BitOr: "or", ast.BitXor: "xor", ast.BitAnd: "and",
}


def read_binary(reader, node):
    return combine(reader, node.op, reader.value(node.left), node.left, reader.value(node.right), node.right)


def read_comparison(reader, node):
    left = reader.value(node.left)
    for operator, written in zip(node.ops, node.comparators):
        right = reader.value(written)
        if isinstance(operator, ast.In | ast.NotIn):
            reader.operate(right, "contains", left, written)
            reader.iterate(right, written)
        left = right


def combine(reader, operator, left, left_node, right, right_node):
    name = OPERATORS[type(operator)]
    result = reader.compute(Step.copy_container, reader.any_of([left, right]), None)
    reader.assign(result, reader.operate(left, name, right, left_node))
    reader.assign(result, reader.operate(right, f"r{name}", left, right_node))
    return result


def augment(reader, before, node):
    operand = reader.value(node.value)
    result = combine(reader, node.op, before, node.target, operand, node.value)
    reader.assign(result, reader.operate(before, f"i{OPERATORS[type(node.op)]}", operand, node.target))
    return result
