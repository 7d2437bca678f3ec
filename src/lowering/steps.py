"""Walks a module's syntax tree, and writes each function's steps."""

import ast
import builtins

from stet import Arguments, Attribute, Purpose, Step

from . import assignments, calls, classes, containers, functions, imports, operators
from .field_names import constants_in
from .program import NOTHING
from .syntax import spell
from .writer import StepWriter


class ModuleReader(StepWriter, ast.NodeVisitor):
    """Visiting an expression returns the variable that holds its value, if it may be of interest.

    The larger kinds of syntax have modules of their own, whose functions take this as `reader`.
    """

    visit_Import = imports.read_import
    visit_ImportFrom = imports.read_import_from
    visit_FunctionDef = visit_AsyncFunctionDef = functions.read_def
    visit_Lambda = functions.read_lambda
    visit_ClassDef = classes.read_class
    visit_Call = calls.read_call
    visit_Assign = assignments.read_assignment
    visit_AnnAssign = assignments.read_annotated
    visit_AugAssign = assignments.read_augmented
    visit_NamedExpr = assignments.read_walrus
    visit_Match = assignments.read_match
    visit_BinOp = operators.read_binary
    visit_Compare = operators.read_comparison
    visit_List = visit_Set = visit_Tuple = containers.read_sequence
    visit_Starred = containers.read_starred
    visit_Dict = containers.read_dict
    visit_Subscript = containers.read_subscript
    visit_For = visit_AsyncFor = containers.read_for
    visit_ListComp = visit_SetComp = visit_DictComp = visit_GeneratorExp = containers.read_comprehension

    def read(self, tree):
        nodes = list(ast.walk(tree))
        self.has_star_import = any(isinstance(node, ast.alias) and node.name == "*" for node in nodes)
        self.constants = constants_in(nodes)
        self.visit(tree)
        if self.has_star_import:
            imports.keep_star_imports(self, tree)
        self.program.modules[self.scope.name] = self.scope.namespace()
        self.program.functions.append(functions.top_level(self))

    def value(self, node):
        return (node and self.visit(node)) or NOTHING

    def value_for(self, purpose, node):
        """Like value, but says what it's for, if it's a call."""
        return self.visit_Call(node, purpose) if isinstance(node, ast.Call) else self.value(node)

    def visit_all(self, nodes):
        for node in nodes:
            self.visit(node)

    # Names and attributes

    def visit_Name(self, node):
        if variable := self.scope.find(node.id):
            # In a class, `show = show` reads the global.
            shadowed = self.scope.is_class and self.scope.module.find(node.id)
            return self.any_of([variable, shadowed]) if shadowed else variable
        module, meanings = self.scope.module, []
        if hasattr(builtins, node.id):
            module.own_names.add(node.id)
            meanings.append(self.compute(Step.load_library, f"builtins.{node.id}"))
        if self.has_star_import:
            # It's spelled with its module so that a `*.` pattern fits, but `*.set` doesn't mean the built-in.
            spelling = node.id if meanings else f"{module.name}.{node.id}"
            meanings.append(self.member(self.compute(Step.load_module, module.name), node.id, spelling, node))
        return self.any_of(meanings)

    def attribute(self, node):
        text = spell(node)
        return Attribute(self.value(node.value), self.scope.mangle(node.attr), text, self.site(node, text))

    def visit_Attribute(self, node):
        return self.compute(Step.get_attribute, self.attribute(node))

    # Other statements and expressions

    def visit_Expr(self, node):
        self.value_for(Purpose.act, node.value)

    def visit_IfExp(self, node):
        self.visit(node.test)
        return self.any_of([self.value(node.body), self.value(node.orelse)])

    def visit_BoolOp(self, node):
        return self.any_of([self.value(operand) for operand in node.values])

    def visit_Return(self, node):
        self.assign(self.returned, self.value(node.value))

    visit_Yield = visit_Return

    def visit_YieldFrom(self, node):
        item = self.iterate(self.value(node.value), node.value)
        self.assign(self.returned, item)
        return item

    def visit_Await(self, node):
        return self.wait_for(self.value(node.value), node.value)

    def call_method(self, owner, name, node, is_async):
        method = self.special(owner, f"__a{name}__" if is_async else f"__{name}__", node)
        result = self.compute(Step.call, self.compute(Step.get_attribute, method), Arguments([], [], []), method.site)
        return self.wait_for(result, node) if is_async else result

    def visit_With(self, node):
        is_async = isinstance(node, ast.AsyncWith)
        for item in node.items:
            manager = self.value(item.context_expr)
            entered = self.call_method(manager, "enter", item.context_expr, is_async)
            self.call_method(manager, "exit", item.context_expr, is_async)
            if item.optional_vars:
                assignments.store(self, item.optional_vars, entered)
        self.visit_all(node.body)

    visit_AsyncWith = visit_With
