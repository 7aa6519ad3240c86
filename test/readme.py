#!/usr/bin/env python3
# Runs the README's examples as a user would, in a program that has added the package. Each has to
# print what its comments say, or else what's in the text block that follows it.

import pathlib
import re
import subprocess
import tempfile

# The README's way to run untrusted code has to stop this too. It has no reduction, and would
# otherwise take hours.
SLOW_COMBINATIONS = """
fn main() {
  var machine = Machine.new()
  machine.load(0, Array { shape: [1000, 1000], values: List.filled(1_000_000, 1) })
  combine = fathom.encode([:masked_combine(:min, 0, 1, 1, 1, 0)])
  code = fathom.encode([:transpose(1, 0, 0, 1)])
    + List.filled_by(1_000_000 * combine.size, i => combine[i % combine.size])
  run_untrusted(edit machine, code) catch tasks.StopReport(report) {
    Console.print("{report.reason is :cpu}")  // true
  }
}
"""

package = pathlib.Path.cwd()
readme = (package / "README.md").read_text()
blocks = re.findall(r"```(\w+)\n(.*?)```", readme, re.S)
examples = [code for language, code in blocks if language == "stet"]
outputs = {
    code: output.splitlines()
    for (_, code), (language, output) in zip(blocks, blocks[1:])
    if language == "text"
}
advice = [example for example in examples if "fn run_untrusted(" in example]
assert len(advice) == 1, "the README has no example of running untrusted code"
examples.append(advice[0].split("fn main()")[0] + SLOW_COMBINATIONS)

with tempfile.TemporaryDirectory() as folder:
    subprocess.run(["stet", "new", ".", "tool", "empty"], cwd=folder, check=True)
    subprocess.run(["stet", "add", package, "harbor/fathom"], cwd=folder, check=True)
    for example in examples:
        pathlib.Path(folder, "src/main.stet").write_text(example)
        subprocess.run(["stet", "build", "--dev", "-o", "example"], cwd=folder, check=True)
        printed = subprocess.check_output(["./example"], cwd=folder, text=True, timeout=30)
        expected = outputs.get(example) or re.findall(r"Console\.print\(.*\)  // (.*)", example)
        assert printed.splitlines() == expected, f"{example}\nprinted:\n{printed}"
