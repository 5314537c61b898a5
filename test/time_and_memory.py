#!/usr/bin/env python3
"""Checks that selecting a field takes little time and memory, however long a sample's lists are, and
that a long list can be bundled."""
import os

from program import DOWN, check_peak_memory, read_lines, type_into_program


def check_cost(sample, keys, seconds):
    """This counts the processor's time, since the machine may be busy."""
    started = os.times().children_user
    type_into_program([sample], keys)
    check_peak_memory()
    assert os.times().children_user - started < seconds


def members(count):
    return [{"id": number, "name": f"M{number}"} for number in range(count)]


def shares(count):
    return [{"nr": number, "value": 10} for number in range(count)]


# A field with 20,000 different values is selected, and then its list is bundled by it.
codes = [str(number) for number in range(1, 20_001)]
long_list = {"c": [{"code": code, "n": 1} for code in codes]}
check_cost(long_list, DOWN + "q", 1.5)

type_into_program([long_list], DOWN + "bs\rwq")
assert read_lines("out/converted.jsonl") == [{"s": [{"code": code, "c": [{"n": 1}]} for code in codes]}]

# A long list is selected beside another. The smaller sizes come first, so that a fault shows before
# it can use up the machine's memory.
for count in (500, 1500, 20_000):
    check_cost({"name": "X", "members": members(count), "shares": shares(count)}, DOWN + "q", 3)

# The same goes for every row, whatever is large, and whichever move would copy it for each item.
items = shares(1500)
for large in (members(1500), {"in": members(1500)}, [0] * 6000, "x" * 400_000, {"x" * 400_000: 1}):
    for sample in (
        {"large": large, "items": items},
        {"large": large, "items": [[item] for item in items]},
        {"firms": [{"large": large, "items": items}]},
        {"group": {"large": large, "items": items}},
    ):
        check_cost(sample, DOWN * 8 + "q", 5)
