#!/usr/bin/env python3
# Runs each example in README.md, and compares what it prints with the block that follows it.
import re
import subprocess
import sys
from pathlib import Path

readme = Path("README.md").read_text(encoding="utf-8")
examples = re.findall(r"```stet\n([^`]*(?:`[^`]+)*)```\n```\n([^`]*)```", readme)
if not examples or len(examples) != readme.count("```stet"):
    sys.exit("each example in README.md should be followed by its output")

for count, (source, expected) in enumerate(examples, 1):
    program = Path(f"tmp/readme_{count}/main.stet")
    program.parent.mkdir(parents=True, exist_ok=True)

    # Inside its own folder, the package has no scope.
    program.write_text(source.replace("import me/refcode", "import refcode"), encoding="utf-8")
    printed = subprocess.check_output(["stet", "run", program], encoding="utf-8")
    if printed != expected:
        sys.exit(f"example {count} in README.md printed:\n{printed}")
