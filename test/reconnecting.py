#!/usr/bin/env python3
"""Tries a script that connects for each sentence, as fast as real sockets let it."""
import contextlib
import functools
import json
import operator
import os
import re
import socket
import subprocess
import time
from concurrent.futures import ThreadPoolExecutor

CONFIG = {"ports": [
    {"name": "instruments", "listen": "127.0.0.1:0"},
    {"name": "radio", "listen": "127.0.0.1:0"},
    {"name": "display", "listen": "127.0.0.1:0", "wants": {"other": 5}},
]}


def nmea(body):
    return f"${body}*{functools.reduce(operator.xor, body.encode()):02X}\r\n".encode()


DISTRESS = nmea("CDDSC,12,3380400790,12,06,00,1423108312,2019,,,S,E")
LONG = nmea("GPWPL,".ljust(474, "x"))  # This takes the display's line a second.
PITCHES = [nmea(f"PFEC,GPatt,{i:05},+01.2,-00.4") for i in range(1, 5001)]
DEPTHS = [nmea(f"SDDPT,{metres}.0,0") for metres in range(10, 0, -1)]


def read_until(device, ending):
    received = b""
    while ending not in received:
        more = device.recv(1 << 16)
        assert more, "the hub closed the connection"
        received += more
    return received


@contextlib.contextmanager
def fresh_hub(wants):
    """Gives a function that says something by a new connection, and a display."""
    command = [os.environ["PROGRAM"], "--config", "boat.json"]
    with subprocess.Popen(command, stdout=subprocess.PIPE, text=True) as hub:
        try:
            lines = [re.search(r"(\d+) for (\w+)", hub.stdout.readline()) for _ in CONFIG["ports"]]
            addresses = {line[2]: ("127.0.0.1", int(line[1])) for line in lines}

            def say(words, port="instruments"):
                with socket.create_connection(addresses[port], 20) as device:
                    device.sendall(words)

            with socket.create_connection(addresses["display"], 20) as display:
                display.sendall(nmea(f"PMUXS,480,{wants}"))
                read_until(display, b"\n")
                yield say, display
        finally:
            hub.kill()


def the_last_depth_is_the_one_that_stays(is_line_busy):
    with fresh_hub("other:5") as (say, display):
        if is_line_busy:
            say(LONG)
            read_until(display, LONG)
        for depth in DEPTHS:
            say(depth)
        received = read_until(display, DEPTHS[-1])
        if is_line_busy:
            end = nmea("GPWPL,end")
            say(end)
            received += read_until(display, end)
            assert received == DEPTHS[-1] + end, received


def a_depth_behind_a_burst_does_not_drop_a_newer_one():
    new, end = nmea("SDDPT,2.0,0"), nmea("GPWPL,end")
    with fresh_hub("DPT:1,WPL:5") as (say, display):
        say(LONG + end)
        received = read_until(display, LONG)
        say(b"".join(PITCHES) + nmea("SDDPT,9.0,0"))
        say(new)
        received += read_until(display, end)
        assert received == LONG + new + end, received


def a_call_gets_through_when_the_script_has_all_the_room():
    with fresh_hub("other:5") as (say, display):
        for pitch in PITCHES[:3000]:
            say(pitch)
        time.sleep(1)
        display.recv(1 << 16)
        say(DISTRESS, "radio")
        assert read_until(display, DISTRESS).index(DISTRESS) <= 240  # That's half a second's worth.


with open("boat.json", "w") as file:
    json.dump(CONFIG, file)
with ThreadPoolExecutor(4) as runs:
    list(runs.map(the_last_depth_is_the_one_that_stays, [True, False] * 40))
a_depth_behind_a_burst_does_not_drop_a_newer_one()
a_call_gets_through_when_the_script_has_all_the_room()
