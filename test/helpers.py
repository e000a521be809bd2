"""What the scripts share: sentences, and a built hub to try them on. It's no script itself."""
import contextlib
import functools
import json
import operator
import os
import re
import socket
import subprocess
import tempfile


def nmea(body):
    return f"${body}*{functools.reduce(operator.xor, body.encode()):02X}\r\n".encode()


def padded(body, size):
    """Returns a sentence of exactly `size` bytes, by adding one more field to the body."""
    return nmea(f"{body},".ljust(size - 6, "x"))


DISTRESS = nmea("CDDSC,12,3380400790,12,06,00,1423108312,2019,,,S,E")
LONG_WAYPOINT = padded("GPWPL", 480)  # This takes a line of 480 bytes a second just one second.


@contextlib.contextmanager
def running_hub(config):
    """Gives the hub's process once it's listening, and the number of each port by its name."""
    with tempfile.NamedTemporaryFile("w", suffix=".json", dir=".") as file:
        json.dump(config, file)
        file.flush()
        command = [os.environ["PROGRAM"], "--config", file.name]
        with subprocess.Popen(command, stdout=subprocess.PIPE, text=True) as hub:
            try:
                lines = [
                    re.fullmatch(r"listening on port (\d+) for (\w+)\n", hub.stdout.readline())
                    for _ in config["ports"]
                ]
                assert all(lines), "the hub didn't start"
                yield hub, {line[2]: int(line[1]) for line in lines}
            finally:
                hub.kill()


def dial(port):
    return socket.create_connection(("127.0.0.1", port), 20)


def read_until(device, ending):
    received = b""
    while ending not in received:
        more = device.recv(1 << 16)
        assert more, "the hub closed the connection"
        received += more
    return received


def choose(device, choice):
    """Asks for a rate and types, as in "480,DPT:1", and waits for the reply."""
    device.sendall(nmea(f"PMUXS,{choice}"))
    read_until(device, b"\n")


def say_and_wait(device, words):
    """Returns once the hub has heard the words, which its reply to an empty request shows."""
    device.sendall(words + nmea("PMUXS"))
    read_until(device, b"\n")


def say_and_hang_up(port, words):
    """Says the words by a connection of their own, and doesn't wait for the hub to hear them."""
    with dial(port) as device:
        device.sendall(words)
