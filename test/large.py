#!/usr/bin/env python3
"""Plants slips in a large kit, and checks what the built program reports. Each scenario makes a kit
of its own.

An argument sets the number of brands, each of which adds about 500 variants.
"""
import itertools
import json
import os
import random
import subprocess
import sys

BRANDS = int(sys.argv[1]) if len(sys.argv) > 1 else 2
AXES = {
    "Brand": [f"B{number}" for number in range(BRANDS)],
    "Icon": ["No", "Yes"],
    "Kind": ["Primary", "Secondary", "Ghost", "Link"],
    "Shape": ["Round", "Square"],
    "Size": ["S", "M", "L"],
    "State": ["Rest", "Hover", "Pressed", "Focus", "Disabled", "Loading"],
    "Theme": ["Light", "Dark"],
}


def draw(choices, rng):
    at = {axis: AXES[axis].index(choice) for axis, choice in choices.items()}
    color = {"r": at["Kind"] / 4, "g": at["State"] / 6, "b": at["Theme"], "a": 1}
    style = {"fontSize": 12 + 2 * at["Size"], "fontFamily": choices["Brand"], "fontWeight": 600}
    width = 80 + 16 * at["Size"] + 20 * at["Icon"]
    layers = [{"name": "Label", "type": "TEXT", "characters": "Button", "style": style}]
    if choices["State"] == "Loading":
        layers.insert(0, {"name": "Spinner", "type": "INSTANCE", "componentId": "1:2"})
    elif choices["Icon"] == "Yes":
        layers.insert(0, {"name": "Icon", "type": "INSTANCE", "componentId": "1:1"})
    if choices["State"] == "Focus":
        layers.append({"name": "Ring", "type": "RECTANGLE", "strokeWeight": 2})
    return {
        "name": ", ".join(f"{axis}={choice}" for axis, choice in choices.items()),
        "type": "COMPONENT",
        "absoluteBoundingBox": {"x": rng.random(), "width": width},
        "cornerRadius": 99 if choices["Shape"] == "Round" else 4 + at["Size"],
        "fills": [{"type": "SOLID", "color": color}],
        "itemSpacing": 8,
        "opacity": 0.4 if choices["State"] == "Disabled" else None,
        "paddingLeft": 8 + 4 * at["Size"],
        "children": layers,
    }


def write_json(name, value):
    with open(name, "w") as file:
        json.dump(value, file)


def report_on(variants, rules=None, tolerance=None):
    write_json("kit.json", {"type": "COMPONENT_SET", "name": "Button", "children": variants})
    write_json("impossible.json", {"Button": ["Kind=Link, State=Loading"]})
    command = [os.environ["PROGRAM"], "kit.json", "--impossible", "impossible.json", "--all"]
    if rules:
        write_json("rules.json", {"Button": rules})
        command += ["--rules", "rules.json"]
    if tolerance:
        command += ["--tolerance", tolerance]
    run = subprocess.run(command, capture_output=True, text=True, timeout=120)
    assert (run.returncode, run.stderr) == (1, ""), run.stderr
    return run.stdout


def blame_in(report):
    """Returns each finding's title, with the variants that it blames."""
    findings = {}
    for paragraph in report.split("\n\n")[1:-1]:
        title, *lines = paragraph.split("\n    expected")[0].splitlines()
        blamed = {line.strip() for line in lines if line.startswith("      ")}
        findings.setdefault(title.strip(), set()).update(blamed)
    return findings


def label(variant):
    return next(layer for layer in variant["children"] if layer["type"] == "TEXT")


FONT = "style.fontFamily of Label"
FONT_SIZE = "style.fontSize of Label"

# How to spoil a variant in each subject.
SLIPS = {
    "paddingLeft": lambda it: it.update(paddingLeft=it["paddingLeft"] + 4),
    "itemSpacing": lambda it: it.pop("itemSpacing"),
    "opacity": lambda it: it.update(opacity=0.5),
    "fills[0].color": lambda it: it["fills"][0]["color"].update(a=0.999),
    FONT_SIZE: lambda it: label(it)["style"].update(fontSize=13),
    "name of layer Label": lambda it: label(it).update(name="Text"),
    "layer Label": lambda it: it["children"].remove(label(it)),
}

# What an acceptance of that slip has to say was found.
FOUND = {
    "paddingLeft": lambda it: it["paddingLeft"],
    "itemSpacing": lambda it: None,
    "opacity": lambda it: 0.5,
    "fills[0].color": lambda it: it["fills"][0]["color"],
    FONT_SIZE: lambda it: 13,
    "name of layer Label": lambda it: "Text",
    "layer Label": lambda it: False,
    FONT: lambda it: it["name"],
}



class Kit:
    """A kit with three variants missing and three slips of each kind.

    `slips` has the variants that are wrong in each subject.
    """

    def __init__(self, own_fonts=False, noisy=False):
        rng = random.Random(1)
        grid = [dict(zip(AXES, row)) for row in itertools.product(*AXES.values())]
        possible = [it for it in grid if (it["Kind"], it["State"]) != ("Link", "Loading")]
        self.variants = [draw(it, rng) for it in possible]
        rng.shuffle(self.variants)
        self.missing = [self.variants.pop()["name"] for _ in range(3)]

        victims = iter(self.variants)
        self.slips = {subject: list(itertools.islice(victims, 3)) for subject in SLIPS}
        for subject, spoil in SLIPS.items():
            for variant in self.slips[subject]:
                spoil(variant)

        if own_fonts:
            self.give_each_label_its_own_font()
        if noisy:
            self.add_noise(rng)

    def labeled(self):
        return [it for it in self.variants if it not in self.slips["layer Label"]]

    def give_each_label_its_own_font(self):
        """This calls for an acceptance in nearly every variant."""
        self.slips[FONT] = self.labeled()
        for variant in self.slips[FONT]:
            label(variant)["style"]["fontFamily"] = variant["name"]

    def add_noise(self, rng):
        """One font size in five is off, which leaves each majority standing. No two paddings are
        alike, so those have no majority."""
        for variant in self.variants:
            variant["paddingLeft"] += rng.uniform(-0.004, 0.004)
        for variant in self.labeled():
            if rng.random() < 0.2:
                label(variant)["style"]["fontSize"] += rng.choice([-1e-6, 1e-6])

    def acceptances(self, but=None):
        return [
            {"what": subject, "in": variant["name"], "found": FOUND[subject](variant)}
            for subject, variants in self.slips.items()
            for variant in variants
            if subject != but
        ]

    def findings(self, subjects):
        """What `blame_in` should return, if the slips in just these subjects are reported."""
        missing = {f"Missing: {name}": set() for name in self.missing}
        odd = {f"Odd: {it}": {variant["name"] for variant in self.slips[it]} for it in subjects}
        return {**missing, **odd}


def just_the_slips_are_reported_in_any_order():
    kit = Kit()
    report = report_on(kit.variants)
    assert blame_in(report) == kit.findings(SLIPS), (blame_in(report), kit.findings(SLIPS))
    shuffled = random.Random(2).sample(kit.variants, len(kit.variants))
    assert report_on(shuffled) == report, "the order of the variants changed the report"


def accepting_every_slip_leaves_the_missing_variants():
    kit = Kit(own_fonts=True)
    rules = {"depends": {"paddingLeft": ["Size"], FONT: ["Size"]}, "accept": kit.acceptances()}
    report = report_on(kit.variants, rules)
    assert blame_in(report) == kit.findings([])
    accepted = report.split("\n\n")[0].split("  Accepted\n")[1].splitlines()
    assert len(accepted) == len(rules["accept"]) and accepted == sorted(accepted)


def a_tolerance_passes_just_the_noise_on_stated_axes():
    kit = Kit(own_fonts=True, noisy=True)
    depends = {"paddingLeft": ["Size"], FONT: ["Size"]}
    rules = {"depends": depends, "accept": kit.acceptances(but=FONT_SIZE)}
    assert blame_in(report_on(kit.variants, rules, "0.01")) == kit.findings([FONT_SIZE])


def an_axis_is_learned_although_no_two_paddings_are_alike():
    kit = Kit(own_fonts=True, noisy=True)
    rules = {"depends": {FONT: ["Size"]}, "accept": kit.acceptances(but=FONT_SIZE)}
    report = report_on(kit.variants, rules, "0.01")
    assert "  Depends on Size\n    paddingLeft\n" in report
    assert blame_in(report) == kit.findings([FONT_SIZE])


just_the_slips_are_reported_in_any_order()
accepting_every_slip_leaves_the_missing_variants()
a_tolerance_passes_just_the_noise_on_stated_axes()
an_axis_is_learned_although_no_two_paddings_are_alike()
