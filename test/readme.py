#!/usr/bin/env python3
# Runs each example in README.md, and checks that it prints what the README shows.
import pathlib, re, subprocess

readme = pathlib.Path("README.md").read_text()
examples = re.findall(r"```stet\n(.*?)```\n```text\n(.*?)```", readme, re.DOTALL)
assert len(examples) == readme.count("```stet")
pathlib.Path("tmp").mkdir(exist_ok=True)
for number, (code, expected) in enumerate(examples):
    path = pathlib.Path(f"tmp/readme_{number}.stet")
    path.write_text(code.replace("local/nestedclocks", "nestedclocks"))
    try:
        printed = subprocess.check_output(["stet", "run", path], text=True)
    finally:
        path.unlink()
    assert printed == expected, printed
