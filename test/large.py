#!/usr/bin/env python3
"""Plants slips in a large kit, and checks that the built program reports those and no others.
Then it accepts them all, and checks that only the missing variants are left. Last, it adds rounding
noise, and checks that a tolerance lets just that pass, on stated and on learned axes.

An argument sets the number of brands, each of which adds about 500 variants.
"""
import itertools
import json
import os
import random
import subprocess
import sys

BRANDS = int(sys.argv[1]) if len(sys.argv) > 1 else 2
AXES = {
    "Brand": [f"B{number}" for number in range(BRANDS)],
    "Icon": ["No", "Yes"],
    "Kind": ["Primary", "Secondary", "Ghost", "Link"],
    "Shape": ["Round", "Square"],
    "Size": ["S", "M", "L"],
    "State": ["Rest", "Hover", "Pressed", "Focus", "Disabled", "Loading"],
    "Theme": ["Light", "Dark"],
}


def draw(choices):
    at = {axis: AXES[axis].index(choice) for axis, choice in choices.items()}
    color = {"r": at["Kind"] / 4, "g": at["State"] / 6, "b": at["Theme"], "a": 1}
    style = {"fontSize": 12 + 2 * at["Size"], "fontFamily": choices["Brand"], "fontWeight": 600}
    width = 80 + 16 * at["Size"] + 20 * at["Icon"]
    layers = [{"name": "Label", "type": "TEXT", "characters": "Button", "style": style}]
    if choices["State"] == "Loading":
        layers.insert(0, {"name": "Spinner", "type": "INSTANCE", "componentId": "1:2"})
    elif choices["Icon"] == "Yes":
        layers.insert(0, {"name": "Icon", "type": "INSTANCE", "componentId": "1:1"})
    if choices["State"] == "Focus":
        layers.append({"name": "Ring", "type": "RECTANGLE", "strokeWeight": 2})
    return {
        "name": ", ".join(f"{axis}={choice}" for axis, choice in choices.items()),
        "type": "COMPONENT",
        "absoluteBoundingBox": {"x": random.random(), "width": width},
        "cornerRadius": 99 if choices["Shape"] == "Round" else 4 + at["Size"],
        "fills": [{"type": "SOLID", "color": color}],
        "itemSpacing": 8,
        "opacity": 0.4 if choices["State"] == "Disabled" else None,
        "paddingLeft": 8 + 4 * at["Size"],
        "children": layers,
    }


def report_on(variants, *options):
    with open("kit.json", "w") as file:
        json.dump({"type": "COMPONENT_SET", "name": "Button", "children": variants}, file)
    command = [os.environ["PROGRAM"], "kit.json", "--impossible", "impossible.json", "--all"]
    run = subprocess.run([*command, *options], capture_output=True, text=True, timeout=120)
    assert (run.returncode, run.stderr) == (1, ""), run.stderr
    return run.stdout


def blame_in(report):
    """Returns each finding's title, with the variants that it blames."""
    findings = {}
    for paragraph in report.split("\n\n")[1:-1]:
        title, *lines = paragraph.split("\n    expected")[0].splitlines()
        blamed = {line.strip() for line in lines if line.startswith("      ")}
        findings.setdefault(title.strip(), set()).update(blamed)
    return findings


def label(variant):
    return next(layer for layer in variant["children"] if layer["type"] == "TEXT")


SLIPS = {
    "paddingLeft": lambda it: it.update(paddingLeft=it["paddingLeft"] + 4),
    "itemSpacing": lambda it: it.pop("itemSpacing"),
    "opacity": lambda it: it.update(opacity=0.5),
    "fills[0].color": lambda it: it["fills"][0]["color"].update(a=0.999),
    "style.fontSize of Label": lambda it: label(it)["style"].update(fontSize=13),
    "name of layer Label": lambda it: label(it).update(name="Text"),
    "layer Label": lambda it: it["children"].remove(label(it)),
}

FOUND = {
    "paddingLeft": lambda it: it["paddingLeft"],
    "itemSpacing": lambda it: None,
    "opacity": lambda it: 0.5,
    "fills[0].color": lambda it: it["fills"][0]["color"],
    "style.fontSize of Label": lambda it: 13,
    "name of layer Label": lambda it: "Text",
    "layer Label": lambda it: False,
}

random.seed(1)
with open("impossible.json", "w") as file:
    json.dump({"Button": ["Kind=Link, State=Loading"]}, file)
grid = [dict(zip(AXES, row)) for row in itertools.product(*AXES.values())]
variants = [draw(it) for it in grid if (it["Kind"], it["State"]) != ("Link", "Loading")]
random.shuffle(variants)

expected = {f"Missing: {variants.pop()['name']}": set() for _ in range(3)}
victims = iter(variants)
acceptances = []
for subject, spoil in SLIPS.items():
    found = FOUND[subject]
    for variant in itertools.islice(victims, 3):
        spoil(variant)
        expected.setdefault(f"Odd: {subject}", set()).add(variant["name"])
        acceptances.append({"what": subject, "in": variant["name"], "found": found(variant)})

report = report_on(variants)
assert blame_in(report) == expected, (blame_in(report), expected)
random.shuffle(variants)
assert report_on(variants) == report, "the order of the variants changed the report"

# Each label gets a font of its own, so there's an acceptance for nearly every variant.
for variant in variants:
    for layer in variant["children"]:
        if layer["type"] == "TEXT":
            layer["style"]["fontFamily"] = variant["name"]
            subject = "style.fontFamily of Label"
            acceptances.append({"what": subject, "in": variant["name"], "found": variant["name"]})
depends = {"paddingLeft": ["Size"], "style.fontFamily of Label": ["Size"]}
with open("rules.json", "w") as file:
    json.dump({"Button": {"depends": depends, "accept": acceptances}}, file)
report = report_on(variants, "--rules", "rules.json")
assert set(blame_in(report)) == {title for title in expected if title.startswith("Missing")}
accepted = report.split("\n\n")[0].split("  Accepted\n")[1].splitlines()
assert len(accepted) == len(acceptances) and accepted == sorted(accepted)

# One font size in five is off, which leaves each majority standing. No two paddings are alike, so
# those have no majority.
for variant in variants:
    variant["paddingLeft"] += random.uniform(-0.004, 0.004)
    for layer in variant["children"]:
        if layer["type"] == "TEXT" and random.random() < 0.2:
            layer["style"]["fontSize"] += random.choice([-1e-6, 1e-6])
for acceptance in acceptances:
    if acceptance["what"] == "paddingLeft":
        variant = next(it for it in variants if it["name"] == acceptance["in"])
        acceptance["found"] = variant["paddingLeft"]
acceptances = [it for it in acceptances if it["what"] != "style.fontSize of Label"]
with open("rules.json", "w") as file:
    json.dump({"Button": {"depends": depends, "accept": acceptances}}, file)
report = report_on(variants, "--rules", "rules.json", "--tolerance", "0.01")
assert blame_in(report) == {
    title: blamed
    for title, blamed in expected.items()
    if title.startswith("Missing") or title == "Odd: style.fontSize of Label"
}

# The padding's axis is learned as well, although no two paddings are alike.
del depends["paddingLeft"]
with open("rules.json", "w") as file:
    json.dump({"Button": {"depends": depends, "accept": acceptances}}, file)
learned = report_on(variants, "--rules", "rules.json", "--tolerance", "0.01")
assert "  Depends on Size\n    paddingLeft\n" in learned
assert blame_in(learned) == blame_in(report)
