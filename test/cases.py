"""Compares many small cases with their real runs at once, as the modules of one exhibit.

A case is two pieces of code, which the main thread and then a background thread run. They can use the
functions `job` and `other`, whose labels are what's compared.
"""

import textwrap

from checker import replace_exhibit, report_with
from real_runs import USUAL_CALLS, run_script

MODULE = """\
import kit
def job(*more, **named):
    kit.note()
def other(*more, **named):
    kit.note()
{}
def poll():
{}
kit.spawn(poll)
"""


def compare_cases(cases, calls=USUAL_CALLS, may_add_labels=False):
    """With `may_add_labels`, the report only has to have every real label."""
    exhibit = {"kiosk/app.py": [f"import c{number}" for number in range(len(cases))]}
    for number, (setup, use) in enumerate(cases):
        exhibit[f"kiosk/c{number}.py"] = MODULE.format(setup, textwrap.indent(use, "    ")).splitlines()
    replace_exhibit(exhibit)
    real = run_script("kiosk/app.py").labels

    report = report_with(calls)
    assert report.exit_code == 0, report.violations
    reported = {function.name: set(function.labels) for function in report.functions}

    wrong = []
    for number, (setup, use) in enumerate(cases):
        assert real[f"c{number}.job"], f"this case doesn't run its job:\n{setup}\n{use}"
        for name in (f"c{number}.job", f"c{number}.other"):
            if not (real[name] <= reported[name] if may_add_labels else real[name] == reported[name]):
                wrong.append(f"{setup}\n{use}\n# {name} is run by {real[name]}, and not {reported[name]}\n")
    assert not wrong, "\n".join([*wrong, f"{len(wrong)} wrong labels in {len(cases)} cases"])
