#!/usr/bin/env python3
"""Starts the built program with a signal ignored, and stops it with that signal all the same."""
import signal

from sitting import Sitting, first_plan_with_wall, new_folder

signal.alarm(60)
for number in [signal.SIGTERM, signal.SIGINT, signal.SIGQUIT]:
    sitting = Sitting(new_folder(), ignored_signals=[number]).place_wall()
    sitting.send(number)
    sitting.read_to_end()
    assert sitting.rescued() == first_plan_with_wall(), number
