#!/usr/bin/env python3
# Releases each example in README.md, and checks that it prints what the README shows.
import pathlib, re
from importing import check_released

readme = pathlib.Path("README.md").read_text()
examples = re.findall(r"```stet\n(.*?)```\n```text\n(.*?)```", readme, re.DOTALL)
assert len(examples) == readme.count("```stet")
for code, expected in examples:
    check_released(code, expected)
