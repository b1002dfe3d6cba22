#!/usr/bin/env python3
# Releases the programs in test/callers, each as a project of its own.
from importing import caller, check_released

check_released(caller("records"), "canceled b 2\na 1 at 500ms\n1s left\nremoved c 3\n")
