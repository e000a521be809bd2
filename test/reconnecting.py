#!/usr/bin/env python3
"""Tries a script that connects for each sentence, as fast as real sockets let it."""
import contextlib
import time
from concurrent.futures import ThreadPoolExecutor

from helpers import (
    DISTRESS, LONG_WAYPOINT, choose, dial, nmea, read_until, running_hub, say_and_hang_up,
)

CONFIG = {"ports": [
    {"name": "instruments", "listen": "127.0.0.1:0"},
    {"name": "radio", "listen": "127.0.0.1:0"},
    {"name": "display", "listen": "127.0.0.1:0", "wants": {"other": 5}},
]}
PITCHES = [nmea(f"PFEC,GPatt,{i:05},+01.2,-00.4") for i in range(1, 5001)]
DEPTHS = [nmea(f"SDDPT,{metres}.0,0") for metres in range(10, 0, -1)]


@contextlib.contextmanager
def fresh_hub(wants):
    """Gives the ports of a new hub, and a display there that wants these types."""
    with running_hub(CONFIG) as (_, ports), dial(ports["display"]) as display:
        choose(display, f"480,{wants}")
        yield ports, display


def the_last_depth_is_the_one_that_stays(is_line_busy):
    with fresh_hub("other:5") as (ports, display):
        if is_line_busy:
            say_and_hang_up(ports["instruments"], LONG_WAYPOINT)
            read_until(display, LONG_WAYPOINT)
        for depth in DEPTHS:
            say_and_hang_up(ports["instruments"], depth)
        received = read_until(display, DEPTHS[-1])
        if is_line_busy:
            end = nmea("GPWPL,end")
            say_and_hang_up(ports["instruments"], end)
            received += read_until(display, end)
            assert received == DEPTHS[-1] + end, received


def a_depth_behind_a_burst_does_not_drop_a_newer_one():
    new, end = nmea("SDDPT,2.0,0"), nmea("GPWPL,end")
    with fresh_hub("DPT:1,WPL:5") as (ports, display):
        say_and_hang_up(ports["instruments"], LONG_WAYPOINT + end)
        received = read_until(display, LONG_WAYPOINT)
        say_and_hang_up(ports["instruments"], b"".join(PITCHES) + nmea("SDDPT,9.0,0"))
        say_and_hang_up(ports["instruments"], new)
        received += read_until(display, end)
        assert received == LONG_WAYPOINT + new + end, received


def a_call_gets_through_when_the_script_has_all_the_room():
    with fresh_hub("other:5") as (ports, display):
        for pitch in PITCHES[:3000]:
            say_and_hang_up(ports["instruments"], pitch)
        time.sleep(1)
        display.recv(1 << 16)
        say_and_hang_up(ports["radio"], DISTRESS)
        assert read_until(display, DISTRESS).index(DISTRESS) <= 240  # That's half a second's worth.


with ThreadPoolExecutor(4) as runs:
    list(runs.map(the_last_depth_is_the_one_that_stays, [True, False] * 40))
a_depth_behind_a_burst_does_not_drop_a_newer_one()
a_call_gets_through_when_the_script_has_all_the_room()
