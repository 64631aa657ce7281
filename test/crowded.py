#!/usr/bin/env python3
"""Checks that a component with many renamed layers takes seconds, and not minutes."""
import json
import os
import subprocess


def expect_findings(count, variants, layers, name_of):
    """`name_of` gives a layer's name from its variant's number and its own."""
    children = [
        {
            "name": f"A={variant // 3}, B={variant % 3}",
            "children": [
                {"name": name_of(variant, layer), "type": "VECTOR", "width": layer}
                for layer in range(layers)
            ],
        }
        for variant in range(variants)
    ]
    kit = json.dumps({"type": "COMPONENT_SET", "name": "Picture", "children": children})
    command = [os.environ["PROGRAM"], "-"]
    run = subprocess.run(command, input=kit, capture_output=True, text=True, timeout=30)
    assert (run.returncode, run.stderr) == (1, ""), run.stderr
    assert run.stdout.count(": name of layer ") == count
    assert run.stdout.endswith(f"\n{count:,} findings in 1 component\n")


# A design tool numbers each new shape, so no two variants share a name.
expect_findings(100, 300, 100, lambda variant, layer: f"Vector {100 * variant + layer}")

# The same in other shapes: wide, long, and with names that a few variants share.
expect_findings(1000, 6, 1000, lambda variant, layer: f"Vector {variant}.{layer}")
expect_findings(2, 6000, 2, lambda variant, layer: f"Vector {variant}.{layer}")
expect_findings(100, 300, 100, lambda variant, layer: f"Vector {variant // 3}.{layer}")

# Every other layer keeps its name, so each new name has hundreds of others on either side.
expect_findings(500, 6, 1000, lambda variant, layer: f"Vector {variant * (layer % 2)}.{layer}")
