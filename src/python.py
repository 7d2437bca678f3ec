"""The Python side of python.stet. The exhibit's code is parsed, and never imported or run."""

import ast
import importlib.util
import symtable
import sys
import warnings

from lowering.program import ProgramBuilder
from lowering.steps import ModuleReader
from stet import InvalidSource

# A warning about the exhibit's style, such as an odd escape in a string, isn't ours to print.
warnings.simplefilter("ignore")

# Python accepts trees about 3,000 deep, as in a long elif chain, and each level takes several calls.
sys.setrecursionlimit(20_000)


def read(files, links):
    program = ProgramBuilder(files, links)
    for file in files:
        try:
            source, tree, table = parse(file)
            ModuleReader(program, file, source, table).read(tree)
        except RecursionError:
            raise InvalidSource(file.path, None, "the code is nested too deeply") from None
    return program.finish()


def parse(file):
    try:
        source = importlib.util.decode_source(bytes(file.contents))
        return source, ast.parse(source), symtable.symtable(source, "<exhibit>", "exec")
    except SyntaxError as error:
        raise InvalidSource(file.path, error.lineno, error.msg) from None
    except (ValueError, LookupError) as error:  # The bytes or the declared encoding are wrong.
        raise InvalidSource(file.path, None, str(error)) from None
    except MemoryError:  # This is how the parser says that its own stack is full.
        raise InvalidSource(file.path, None, "the code is too complex for Python's parser") from None
