"""Reads the program's printed answer."""
import re
from collections import namedtuple

Condition = namedtuple("Condition", "text origin")
Root = namedtuple("Root", "formula conditions")


def conditions_in(text):
    return [Condition(*each) for each in re.findall(r"^ +(?:if )?(.*)  \[(.*)\]$", text, re.M)]


class Answer:
    """Each root has all of its conditions, including the shared ones."""

    def __init__(self, text, name):
        head, self.steps = text.split("\nSteps\n")
        formulas, rest = head.split("\nConditions\n")
        shared = conditions_in(rest.partition("\nRuled out\n")[0])
        blocks = re.findall(rf"^(?:or )?{name} = (.*)\n((?:    if .*\n)*)", formulas, re.M)
        self.roots = [Root(formula, shared + conditions_in(provisos)) for formula, provisos in blocks]
        self.conditions = conditions_in(head)
        self.lines = sorted({int(line) for line in re.findall(r"Take line (\d+)", self.steps)})
