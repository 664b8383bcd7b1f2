"""Reads the program's printed answer."""
import re
from collections import namedtuple

Condition = namedtuple("Condition", "text origin")
Root = namedtuple("Root", "formula conditions")
Line = namedtuple("Line", "text is_again ifs")
RuledOut = namedtuple("RuledOut", "what step reason forgone conditions")


def conditions_in(text):
    return [Condition(*each) for each in re.findall(r"^ +(?:if )?(.*)  \[(.*)\]$", text, re.M)]


FIGURES = re.compile(r"\nFigures\n((?:  .*\n)+)(?=\nConditions\n)")


def figures_section(text):
    """Returns what's under the heading, which is empty if the answer has no such section."""
    section = FIGURES.search(text)
    return section[1] if section else ""


def figures_in(text):
    """Returns a Line for each figure, and for each reason that there's none."""
    entries = re.findall(r"^  (\S.*?)(  \[solved again\])?\n((?:    if .*\n)*)", figures_section(text), re.M)
    return [Line(line, bool(again), re.findall("if (.*)", ifs)) for line, again, ifs in entries]


def without_figures(text):
    return FIGURES.sub("", text)


# `source` is the step that this one works on, and `supposed` is what it takes to be true.
STEP_FORMS = {
    "take": r"Take line (?P<line>\d+): (?:.*, which multiplies out to )?(?P<result>.*)",
    "collect": r"Collect \w+ in \((?P<source>\d+)\): (?P<result>.*)",
    "cancel": r"Cancel the common factor (?P<divisor>.*) in \((?P<source>\d+)\): (?P<result>.*)",
    "divide": r"Divide \((?P<source>\d+)\) by (?P<divisor>.*): (?P<result>.*)",
    "put": r"Put (?P<supposed>.*) into \((?P<source>\d+)\): (?P<result>.*)",
    "solve": r"Solve the quadratic \((?P<source>\d+)\)(?:, dividing by (?P<divisor>.*))?: (?P<result>.*)",
    "try": r"From \(\d+\), try (?P<supposed>(?P<letter>\w+) = .*)",
    "zero": r"Step (?P<fork>\d+) divided by .*, so now try (?P<supposed>.*)",
    "remain": r"Then \((?P<source>\d+)\) becomes (?P<result>.*)",
    "rule out": r"Rule this out: .*",
}


class Step:
    line = source = divisor = supposed = result = letter = fork = None

    def __init__(self, number, text):
        self.number, self.text = number, text
        [(self.kind, match)] = [(kind, m) for kind, form in STEP_FORMS.items() if (m := re.fullmatch(form, text))]
        for name, part in match.groupdict().items():
            setattr(self, name, int(part) if name in ("line", "source", "fork") else part)


def steps_in(text):
    """Gives each step its `path`, which is the steps of its own case so far, and its `stage`.

    A stage begins wherever the lines are taken afresh, as they are after each letter that's found first.
    """
    steps, path, stage = {}, [], 0
    for number, line in enumerate(text.splitlines(), 1):
        steps[number] = step = Step(number, line.removeprefix(f"  ({number}) "))
        if step.kind == "take" and any(each.kind not in ("take", "cancel") for each in path):
            path, stage = [], stage + 1
        elif step.kind == "try":
            path = next((each.path[:-1] for each in path if each.letter == step.letter), path)
        elif step.kind == "zero" and steps[step.fork].stage == stage:
            path = steps[step.fork].path[:-1]
        elif step.kind == "zero":
            path = [each for each in path if all(one.kind in ("take", "cancel") for one in each.path)]
        step.path = path = path + [step]
        step.stage = stage
    return steps


class Answer:
    """Each root has all of its conditions, including the shared ones."""

    def __init__(self, text, name):
        head, steps = text.split("\nSteps\n")
        head, _, unchecked = head.partition("\nNot checked\n")
        self.unchecked = [line.strip() for line in unchecked.splitlines()]
        formulas, rest = head.split("\nConditions\n")
        conditions, _, ruled_out = rest.partition("\nRuled out\n")
        shared = conditions_in(conditions)
        blocks = re.findall(rf"^(?:or )?{name} = (.*)\n((?:    if .*\n)*)", formulas, re.M)
        self.roots = [Root(formula, shared + conditions_in(provisos)) for formula, provisos in blocks]
        self.conditions = conditions_in(head)
        self.steps = steps_in(steps)
        self.lines = sorted({step.line for step in self.steps.values() if step.line})
        self.ruled_out = [
            RuledOut(what, self.steps[int(step)], reason, re.findall(r"rules out (.*)", more), shared + conditions_in(more))
            for what, step, reason, more in re.findall(r"^  (\S.*?), in step (\d+): (.*)\n((?:    .*\n)*)", ruled_out, re.M)
        ]

        # The last step of each case that isn't ruled out.
        continued = {each for step in self.steps.values() for each in step.path[:-1]}
        self.endings = [step for step in self.steps.values() if step not in continued and step.kind != "rule out"]
        self.last_stage = self.steps[len(self.steps)].stage
