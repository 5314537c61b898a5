#!/usr/bin/env python3
"""Presses Ctrl-C three times while a slow forecast holds up the screen, and checks that the unwritten
move is kept."""
from program import CTRL_C, DOWN, check_peak_memory, read_lines, type_into_program

by_id = [{"name": "X", "by_id": {f"G{number}": {"v": 1}}} for number in range(2000)]
type_into_program(by_id, "l" + DOWN * 2 + CTRL_C * 3 + "w")
assert read_lines("out/converted.jsonl") == [{**sample, "name": ["X"]} for sample in by_id]
check_peak_memory()
