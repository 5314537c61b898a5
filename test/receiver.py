#!/usr/bin/env python3
"""Plays the other agency. It types moves into the built program, $PROGRAM, on many samples. Then it
converts the written samples back by itself, going only by mapping.json and README.md's table of
moves, and checks that the mapping names just the samples that don't come back. It also reads
the table, which has to hold the same samples, and checks that its runs fit in ordinary memory."""
import csv
import json
import os
import random

from program import DOWN, HOME, LEFT, RIGHT, check_peak_memory, read_lines, type_into_program

COUNT = int(os.environ.get("SAMPLE_COUNT", 5000))


def made_up_business(number, rng):
    def maybe(name, values):
        return {name: rng.choice(values)} if rng.random() < 0.9 else {}

    addresses = [{"city": "Võru"}] * 9 + [{"city": "Võru", "unit": ""}, None]
    branches = [{"title": f"Pood {n}", **maybe("address", addresses)} for n in range(rng.randrange(4))]
    return {
        "code": number,
        **maybe("email", ["a@b.example", "", None]),
        **maybe("contact", [{"phone": "+372 5550"}, {}]),
        **maybe("tags", [["a"]] * 9 + [["a", "a"], ["a", "b"], []]),
        **maybe("branches", [branches]),
    }


def groups(value):
    if isinstance(value, list):
        return [group for item in value for group in groups(item)]
    return [value] if isinstance(value, dict) else []


def take_back(host, change):
    kind = change["type"]
    if kind == "lift" and change["outer"] in host:
        value = host.pop(change["outer"])
        if change["is_on_demand"]:
            host.setdefault(change["group"], {})
        for item in groups(host[change["group"]]):
            item[change["inner"]] = json.loads(json.dumps(value))
    elif kind in ("sink", "nest"):
        inner = change.get("inner", change.get("field"))
        values = [item.pop(inner) for item in groups(host.get(change["group"])) if inner in item]
        if values:
            host[change.get("outer", inner)] = values[0]
            if change.get("is_on_demand", True) and host[change["group"]] == {}:
                del host[change["group"]]
    elif kind == "collect" and change["outer"] in host:
        for item, value in zip(groups(host[change["group"]]), host.pop(change["outer"])):
            item[change["inner"]] = value
    elif kind == "rename" and change["to"] in host:
        host[change["from"]] = host.pop(change["to"])
    elif kind == "make_single" and change["field"] in host:
        host[change["field"]] = [host[change["field"]]]
    elif kind == "bundle" and change["outer"] in host:
        bundles = host.pop(change["outer"])
        host[change["flat"]] = bundles and [
            {**item, **{f["flat"]: bundle[f["outer"]] for f in change["fields"] if f["outer"] in bundle}}
            for bundle in bundles for item in bundle[change["inner"]]
        ]
    elif kind == "flatten" and change["flat"] in host:
        items, bundles = host.pop(change["flat"]), {}
        for item in items or []:
            shared = {f["outer"]: item.pop(f["flat"]) for f in change["fields"] if f["flat"] in item}
            key = json.dumps(shared, sort_keys=True)
            bundles.setdefault(key, {**shared, change["inner"]: []})[change["inner"]].append(item)
        host[change["outer"]] = items and list(bundles.values())


def convert_back(sample, steps):
    for step in reversed(steps):
        hosts = [sample]
        for name in step["move"]["within"]:
            hosts = [group for host in hosts for group in groups(host.get(name))]
        for host in hosts:
            take_back(host, step["move"]["change"])
    return sample


def read_table():
    """Returns each row's number and sample. No name here has a dot, and no text looks like JSON."""
    with open("out/converted.csv", encoding="utf-8-sig", newline="") as file:
        rows = list(csv.DictReader(file, strict=True))

    found = []
    for row in rows:
        number, sample = int(row.pop("#")), {}
        for heading, cell in row.items():
            if cell == "":
                continue
            *within, name = heading.rstrip("[]").split(".")
            host = sample
            for group in within:
                host = host.setdefault(group, {})
            try:
                host[name] = json.loads(cell)
            except ValueError:
                host[name] = cell
        found.append((number, sample))
    return found


def check_written(samples):
    with open("out/mapping.json", encoding="utf-8") as file:
        mapping = json.load(file)

    # Each sample is in one file or the other.
    held = [harm["sample"] for harm in mapping["harmed_samples"] if harm["is_held_back"]]
    assert sorted(held + mapping["converted_samples"]) == list(range(1, COUNT + 1))
    assert read_lines("out/held-back.jsonl") == [samples[number - 1] for number in held]

    converted = read_lines("out/converted.jsonl")
    assert len(converted) == len(mapping["converted_samples"])
    assert read_table() == list(zip(mapping["converted_samples"], converted))
    lossy = [
        number for number, sample in zip(mapping["converted_samples"], converted)
        if convert_back(sample, mapping["steps"]) != samples[number - 1]
    ]
    assert 0 < len(lossy) < len(converted) and not mapping["is_lossless"]
    assert lossy == [harm["sample"] for harm in mapping["harmed_samples"] if not harm["is_held_back"]]
    return mapping


# The first sample has every field, which fixes the order of the outline's rows.
rng = random.Random(1)
branch = {"title": "Pood", "address": {"city": "Võru", "unit": ""}}
samples = [{"code": 0, "email": "", "contact": {"phone": ""}, "tags": ["a"], "branches": [branch]}]
samples += [made_up_business(number, rng) for number in range(1, COUNT)]

type_into_program(samples, "".join([
    DOWN * 7, "r_line\r", LEFT,  # Rename the address, and lift it out of the branches.
    HOME, DOWN * 6, "c",  # Collect the branches' titles.
    HOME, DOWN * 4, "l",  # Make the tags a single value.
    HOME, DOWN, RIGHT, "\r",  # Move the email into the contact.
    HOME, "gcompany\r",
    "wq",
]))

mapping = check_written(samples)
kinds = [step["move"]["change"]["type"] for step in mapping["steps"]]
assert kinds == ["rename", "lift", "collect", "make_single", "sink", "nest"], kinds
assert {"from": "branches[].address.city", "to": "address_line.city"} in mapping["fields"]

# The lift harms every sample whose branches disagree, and no other.
disagreeing = [
    number for number, sample in enumerate(samples, 1)
    if len({json.dumps(item.get("address", "missing")) for item in sample.get("branches", [])}) > 1
]
assert disagreeing and mapping["steps"][1]["harms_samples"] == disagreeing

# Each of these samples has several firms, whose branches become one list and are then bundled.
lists = [samples[:1], None] + [rng.sample(samples, rng.randrange(4)) for _ in range(2, COUNT)]
registers = [{"firms": firms} for firms in lists]
type_into_program(registers, DOWN * 6 + "f" + DOWN * 7 + "bsites\rwq")
mapping = check_written(registers)
assert [step["move"]["change"]["type"] for step in mapping["steps"]] == ["flatten", "bundle"]
assert {"from": "firms[].branches[].address", "to": "sites[].address"} in mapping["fields"]
assert {"from": "firms[].code", "to": "sites[].branches[].code"} in mapping["fields"]

check_peak_memory()
