"""Walks a module's syntax tree, and writes each function's steps."""

import ast
import builtins

from stet import Arguments, Attribute, Purpose, Step

from . import calls, classes, functions, imports
from .field_names import constants_in
from .program import NOTHING
from .syntax import literal_key, literal_position, literal_span, positions, spans, spell
from .writer import StepWriter

OPERATORS = {
    ast.Add: "add", ast.Sub: "sub", ast.Mult: "mul", ast.MatMult: "matmul", ast.Div: "truediv",
    ast.FloorDiv: "floordiv", ast.Mod: "mod", ast.Pow: "pow", ast.LShift: "lshift", ast.RShift: "rshift",
    ast.BitOr: "or", ast.BitXor: "xor", ast.BitAnd: "and",
}


class ModuleReader(StepWriter, ast.NodeVisitor):
    """Visiting an expression returns the variable that holds its value, if it may be of interest."""

    def read(self, tree):
        nodes = list(ast.walk(tree))
        self.has_star_import = any(isinstance(node, ast.alias) and node.name == "*" for node in nodes)
        self.constants = constants_in(nodes)
        self.visit(tree)
        if self.has_star_import:
            imports.keep_star_imports(self, tree)
        self.program.modules[self.scope.name] = self.scope.namespace()
        self.program.functions.append(functions.top_level(self))

    # Writing steps

    def value(self, node):
        return (node and self.visit(node)) or NOTHING

    def value_for(self, purpose, node):
        """Like value, but says what it's for, if it's a call."""
        return self.visit_Call(node, purpose) if isinstance(node, ast.Call) else self.value(node)

    def visit_all(self, nodes):
        for node in nodes:
            self.visit(node)

    # Names and attributes

    def visit_Name(self, node):
        if variable := self.scope.find(node.id):
            # In a class, `show = show` reads the global.
            shadowed = self.scope.is_class and self.scope.module.find(node.id)
            return self.any_of([variable, shadowed]) if shadowed else variable
        module, meanings = self.scope.module, []
        if hasattr(builtins, node.id):
            module.own_names.add(node.id)
            meanings.append(self.compute(Step.load_library, f"builtins.{node.id}"))
        if self.has_star_import:
            # It's spelled with its module so that a `*.` pattern fits, but `*.set` doesn't mean the built-in.
            spelling = node.id if meanings else f"{module.name}.{node.id}"
            meanings.append(self.member(self.compute(Step.load_module, module.name), node.id, spelling, node))
        return self.any_of(meanings)

    def attribute(self, node):
        text = spell(node)
        return Attribute(self.value(node.value), self.scope.mangle(node.attr), text, self.site(node, text))

    def visit_Attribute(self, node):
        return self.compute(Step.get_attribute, self.attribute(node))

    # Assignments

    def may_be_enum_member(self, name):
        is_reserved = name.startswith("__") or (len(name) > 2 and name[0] == name[-1] == "_")
        return self.scope.is_class and self.program.classes[self.scope.class_id].bases and not is_reserved

    def store(self, target, source):
        match target:
            case ast.Name(name) if self.may_be_enum_member(name):
                site = self.site(target, f"{self.scope.class_name}.{name}")
                self.bind(name, self.compute(Step.define_member, self.scope.class_id, name, source, site))
            case ast.Name():
                self.bind(target.id, source)
            case ast.Attribute():
                attribute, method = self.attribute(target), self.scope.method
                self.steps.append(Step.set_attribute(attribute, source))
                if method and attribute.owner == method.receiver:
                    method.class_scope.own_names.add(attribute.name)
            case ast.Subscript(slice=ast.Slice()):
                self.visit(target.slice)
                self.put(self.value(target.value), self.iterate(source, target), target.value)
            case ast.Subscript(slice=key):
                self.put(self.value(target.value), source, target.value, literal_key(key), self.value(key))
            case ast.Tuple() | ast.List():
                for (position, element), span in zip(positions(target.elts), spans(target.elts)):
                    self.store(element, self.iterate(source, target, position, span))
            case ast.Starred():
                rest = self.compute(Step.make_container, False)
                self.steps.append(Step.add_entry(rest, None, NOTHING, source))
                self.store(target.value, rest)

    def visit_Assign(self, node):
        source = self.value(node.value)
        for target in node.targets:
            self.store(target, source)

    def visit_AnnAssign(self, node):
        if node.value:
            self.store(node.target, self.value(node.value))

    def combine(self, operator, left, left_node, right, right_node):
        name, result = OPERATORS[type(operator)], self.join(left, right)
        self.assign(result, self.operate(left, name, right, left_node))
        self.assign(result, self.operate(right, f"r{name}", left, right_node))
        return result

    def augment(self, before, node):
        operand = self.value(node.value)
        result = self.combine(node.op, before, node.target, operand, node.value)
        self.assign(result, self.operate(before, f"i{OPERATORS[type(node.op)]}", operand, node.target))
        return result

    def visit_AugAssign(self, node):
        # The target is only visited once, since it may have a call or a lambda in it.
        match node.target:
            case ast.Attribute():
                attribute = self.attribute(node.target)
                before = self.compute(Step.get_attribute, attribute)
                self.steps.append(Step.set_attribute(attribute, self.augment(before, node)))
            case ast.Subscript(value=written, slice=key):
                owner, key_source = self.value(written), self.value(key)
                before = self.compute(Step.get_item, self.special(owner, "__getitem__", written), literal_key(key), None)
                self.put(owner, self.augment(before, node), written, literal_key(key), key_source)
            case _:
                self.store(node.target, self.augment(self.value(node.target), node))

    def visit_NamedExpr(self, node):
        source = self.value(node.value)
        self.store(node.target, source)
        return source

    def visit_Match(self, node):
        subject = self.value(node.subject)
        for case in node.cases:
            self.capture(case.pattern, subject)
            self.value(case.guard)
            self.visit_all(case.body)

    def capture(self, pattern, source):
        match pattern:
            case ast.MatchAs(inner, name):
                self.capture(inner, source)
                if name:
                    self.bind(name, source)
            case ast.MatchOr(choices):
                for inner in choices:
                    self.capture(inner, source)
            case ast.MatchSequence(parts) | ast.MatchMapping(_, parts):
                method = self.special(source, "__getitem__", pattern)
                for inner, span in zip(parts, spans(parts)):
                    if isinstance(inner, ast.MatchStar):
                        self.capture(inner, self.compute(Step.copy_container, source, span))
                    else:
                        self.capture(inner, self.compute(Step.get_item, method, None, span))
            case ast.MatchStar(str() as name):
                self.bind(name, source)
            case ast.MatchClass(_, positional, names, parts):
                for position, inner in enumerate(positional):
                    self.capture(inner, self.compute(Step.get_tuple_field, source, position))
                for name, inner in zip(names, parts):
                    self.capture(inner, self.member(source, name, name, inner))

    def visit_IfExp(self, node):
        self.visit(node.test)
        return self.any_of([self.value(node.body), self.value(node.orelse)])

    def visit_BoolOp(self, node):
        return self.any_of([self.value(operand) for operand in node.values])

    # Containers and loops

    def join(self, *sources):
        return self.compute(Step.copy_container, self.any_of(sources), None)

    def sequence(self, elements, is_tuple=False):
        container = self.compute(Step.make_container, False)
        for position, element in positions(elements):
            source = self.value(element)
            if source != NOTHING:
                self.steps.append(Step.add_entry(container, position if is_tuple else None, NOTHING, source))
        return container

    def visit_List(self, node):
        return self.sequence(node.elts, isinstance(node, ast.Tuple))

    visit_Set = visit_Tuple = visit_List

    def visit_Starred(self, node):
        return self.iterate(self.value(node.value), node.value)

    def visit_Dict(self, node):
        container = self.compute(Step.make_container, True)
        for key, value in zip(node.keys, node.values):
            if key:
                self.steps.append(Step.add_entry(container, literal_key(key), self.value(key), self.value(value)))
            else:
                self.steps.append(Step.copy_container(container, self.value(value), None))
        return container

    def visit_BinOp(self, node):
        return self.combine(node.op, self.value(node.left), node.left, self.value(node.right), node.right)

    def visit_Compare(self, node):
        left = self.value(node.left)
        for operator, written in zip(node.ops, node.comparators):
            right = self.value(written)
            if isinstance(operator, ast.In | ast.NotIn):
                self.operate(right, "contains", left, written)
                self.iterate(right, written)
            left = right

    def visit_Subscript(self, node):
        owner, key_source = self.value(node.value), self.value(node.slice)
        if isinstance(node.ctx, ast.Del):
            return self.operate(owner, "delitem", key_source, node.value)
        span = literal_span(node.slice)
        if isinstance(node.slice, ast.Slice):
            return self.compute(Step.copy_container, owner, span)
        key = literal_key(node.slice) or literal_position(node.slice)
        return self.compute(Step.get_item, self.special(owner, "__getitem__", node.value), key, span)

    def visit_For(self, node):
        method = self.special(self.value_for(Purpose.repeat, node.iter), "__iter__", node.iter, Purpose.repeat)
        self.store(node.target, self.compute(Step.iterate, method, None, None))
        self.visit_all([*node.body, *node.orelse])

    visit_AsyncFor = visit_For

    def visit_ListComp(self, node):
        outer, inner = self.scope, self.scope.enter_comprehension(node)
        first = node.generators[0]
        start = self.special(self.value(first.iter), "__iter__", first.iter)
        item = self.compute(Step.iterate, start, None, None)
        self.scope, first_step = inner, len(self.steps)  # The first iterable is evaluated outside, and at once.
        for loop in node.generators:
            self.store(loop.target, item if loop is first else self.iterate(self.value(loop.iter), loop.iter))
            self.visit_all(loop.ifs)
        is_dict = isinstance(node, ast.DictComp)
        result = self.visit(ast.Dict([node.key], [node.value])) if is_dict else self.sequence([node.elt])
        if isinstance(node, ast.GeneratorExp):
            self.steps.append(Step.iterate(item, Attribute(start.owner, "__next__", start.spelling, start.site), None, None))
            self.steps.append(Step.repeat_for_items(result, first_step))
        self.scope = outer
        return result

    visit_SetComp = visit_DictComp = visit_GeneratorExp = visit_ListComp

    visit_Import = imports.read_import
    visit_ImportFrom = imports.read_import_from
    visit_FunctionDef = visit_AsyncFunctionDef = functions.read_def
    visit_Lambda = functions.read_lambda
    visit_ClassDef = classes.read_class
    visit_Call = calls.read_call

    # Other statements and expressions

    def visit_Return(self, node):
        self.assign(self.returned, self.value(node.value))

    visit_Yield = visit_Return

    def visit_YieldFrom(self, node):
        item = self.iterate(self.value(node.value), node.value)
        self.assign(self.returned, item)
        return item

    def visit_Await(self, node):
        return self.wait_for(self.value(node.value), node.value)

    def visit_Expr(self, node):
        self.value_for(Purpose.act, node.value)

    def call_method(self, owner, name, node, is_async):
        method = self.special(owner, f"__a{name}__" if is_async else f"__{name}__", node)
        result = self.compute(Step.call, self.compute(Step.get_attribute, method), Arguments([], [], []), method.site)
        return self.wait_for(result, node) if is_async else result

    def visit_With(self, node):
        is_async = isinstance(node, ast.AsyncWith)
        for item in node.items:
            manager = self.value(item.context_expr)
            entered = self.call_method(manager, "enter", item.context_expr, is_async)
            self.call_method(manager, "exit", item.context_expr, is_async)
            if item.optional_vars:
                self.store(item.optional_vars, entered)
        self.visit_all(node.body)

    visit_AsyncWith = visit_With
