#!/usr/bin/env python3
# Releases the programs in test/callers, each as a project of its own.
import pathlib, re
from importing import caller, check_released

check_released(caller("records"), "canceled b 2\na 1 at 500ms\n1s left\nremoved c 3\n")

# A release only checks the calls that the program makes, so a new one has to be added to this one.
every_call = caller("every_call")
for source in [*pathlib.Path().glob("*.stet"), pathlib.Path("core/units.stet")]:
    for name in re.findall(r"^pub fn \w+\.(\w+)", source.read_text(), re.MULTILINE):
        assert f".{name}(" in every_call, f"every_call.stet doesn't call {name}"
check_released(every_call, "false false 3\n1 2/3s\n2 2s\n3s [4]\n")

frames = caller("frames")
for code in [re.sub(r"  claim .*\n", "", frames), frames]:
    check_released(code, "1 at 100.1ms\n2 at 200.2ms\nnow 1.1011s\n")

times = ["250ms", "1.1001s", "2/7s", "4/3s"]
check_released(caller("own_times"), "".join(f"2 [1] {time} 0 3\n" for time in times))
