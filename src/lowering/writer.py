"""Writes the steps of one module, and keeps track of the scope and the function that they go in."""

import ast

from stet import Attribute, Place, Purpose, Site, Step

from .program import NOTHING, numbered
from .scopes import Scope
from .syntax import spell


class StepWriter:
    def __init__(self, program, file, source, table):
        self.program, self.file, self.lines = program, file, source.split("\n")
        self.scope, self.steps = Scope(program, table, file.module.removesuffix(".__init__")), []
        self.returned = self.scope.new_variable()

    def compute(self, step, *operands):
        """Adds a step that has a result, and returns the variable that holds it."""
        result = self.scope.new_variable()
        self.steps.append(step(result, *operands))
        return result

    def assign(self, variable, source):
        if source != NOTHING:
            self.steps.append(Step.assign(variable, source))

    def any_of(self, sources):
        result = self.scope.new_variable()
        for source in sources:
            self.assign(result, source)
        return result

    def bind(self, name, source):
        if variable := self.scope.find(name):
            self.assign(variable, source)

    def place(self, node):
        # All the calls in a.b().c() begin at a, so an attribute is placed at its own name.
        if isinstance(node, ast.Attribute):
            line, offset, back = node.end_lineno, node.end_col_offset, len(node.attr)
        else:
            line, offset, back = node.lineno, node.col_offset, 0
        text = self.lines[line - 1]
        characters = offset if text.isascii() else len(text.encode()[:offset].decode(errors="ignore"))
        return Place(self.file.path, line, characters - back + 1)

    def site(self, node, text, purpose=Purpose.compute):
        return numbered(self.program.sites, Site(self.place(node), text, purpose))

    def special(self, owner, name, node, purpose=Purpose.compute):
        """Returns a method, such as __iter__, that Python calls by itself on the value of `node`."""
        spelling = f"{spell(node)}.{name}"
        return Attribute(owner, name, spelling, self.site(node, f"{spelling}()", purpose))

    def member(self, owner, name, spelling, node):
        """Reads an attribute that isn't written with a dot of its own."""
        return self.compute(Step.get_attribute, Attribute(owner, name, spelling, self.site(node, spelling)))

    def operate(self, owner, name, operand, node):
        if owner == NOTHING:
            return NOTHING
        return self.compute(Step.operate, self.special(owner, f"__{name}__", node), operand)

    def put(self, container, source, node, key=None, key_source=NOTHING):
        self.steps.append(Step.set_item(self.special(container, "__setitem__", node), key, key_source, source))

    def iterate(self, source, node, position=None, span=None):
        return self.compute(Step.iterate, self.special(source, "__iter__", node), position, span)

    def wait_for(self, source, node):
        return self.compute(Step.wait_for, self.special(source, "__await__", node))
