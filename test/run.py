#!/usr/bin/env python3
"""Tries the hub on real sockets: a flood, a stall, a hang-up, a switch, a limit and large sizes."""
import os
import random
import signal
import socket
import struct
import threading
import time

from helpers import (
    DISTRESS, LONG_WAYPOINT, choose, dial, nmea, padded, read_until, running_hub, say_and_wait,
)

PORT = int(os.environ["PORT"])
INSTRUMENTS, RADIO, TABLET, GPS, DISPLAY = range(PORT, PORT + 5)
CONFIG = {"ports": [
    {"name": "instruments", "listen": f"127.0.0.1:{INSTRUMENTS}"},
    {"name": "radio", "listen": f"127.0.0.1:{RADIO}", "wants": {"DPT": 1, "other": 2}},
    {"name": "tablet", "listen": f"127.0.0.1:{TABLET}", "bytes_per_second": 100000,
     "wants": {"DPT": 1, "other": 2}},
    {"name": "gps", "listen": f"127.0.0.1:{GPS}"},
    {"name": "display", "listen": f"127.0.0.1:{DISPLAY}", "bytes_per_second": 10000,
     "wants": {"other": 5}, "max_wait_seconds": 2},
], "sources": [
    {"types": ["RMC", "GSV"], "prefer": ["gps", "instruments"], "timeout_seconds": 60,
     "recover_seconds": 0},
]}
LARGEST = b"".join(padded(f"GPRTE,99,{part},c,0", 512) for part in range(1, 100))


def connect(port, receive_buffer=None):
    """Connects, and waits until the hub has the device, which its reply to a request shows."""
    device = socket.socket()
    if receive_buffer:
        device.setsockopt(socket.SOL_SOCKET, socket.SO_RCVBUF, receive_buffer)
    device.settimeout(20)
    device.connect(("127.0.0.1", port))
    device.sendall(nmea("PMUXS"))
    assert read_until(device, b"\n").startswith(b"$PMUXR,ERROR")
    return device


def a_flood_leaves_readings_and_reports_intact():
    report = [nmea(f"GPTXT,3,{part},1,{'x' * 20}") for part in (1, 2, 3)]
    damaged = nmea("SDDPT,9.9,0").replace(b"9.9", b"0.1")
    depths = [nmea(f"SDDPT,{metres}.0,0") for metres in range(8)]
    with connect(INSTRUMENTS) as chatty, connect(INSTRUMENTS) as sounder, connect(RADIO) as radio:
        done = threading.Event()

        def flood():
            while not done.is_set():
                chatty.sendall((b"".join(report) + damaged) * 100)

        flooder = threading.Thread(target=flood)
        start = time.monotonic()
        flooder.start()
        try:
            received = read_until(radio, report[2])
            for depth in depths:
                sounder.sendall(depth)
                received += read_until(radio, depth)
        finally:
            done.set()
            flooder.join()
        assert len(received) <= 480 * (time.monotonic() - start + 0.02) + len(b"".join(report))
        assert received.replace(b"".join(report), b"") == b"".join(depths), received

        # Wait until the hub has read all of the flood, so that the next check starts afresh.
        say_and_wait(chatty, b"")


def a_stalled_listener_is_not_buried_and_still_talks():
    with connect(INSTRUMENTS) as chatty, connect(TABLET, receive_buffer=2048) as stalled:
        for _ in range(20):
            chatty.sendall(nmea(f"GPWPL,{'x' * 100}") * 100)
            time.sleep(0.1)
        with connect(TABLET) as other:
            stalled.sendall(nmea("ECAPB,A"))
            read_until(other, nmea("ECAPB,A"))
        depth = nmea("SDDPT,1.5,0")
        say_and_wait(chatty, depth)

        # The line's rate would have let 200 KB into the network's buffers ahead of the depth.
        assert read_until(stalled, depth).index(depth) < 16 << 10


def the_largest_report_reaches_a_full_port():
    assert len(LARGEST) == 99 * 512
    tablets = [connect(TABLET) for _ in range(32)]
    with connect(INSTRUMENTS) as plotter:
        plotter.sendall(LARGEST)
        for tablet in tablets:
            assert read_until(tablet, LARGEST[-512:]) == LARGEST
            tablet.close()


def the_largest_report_does_not_hold_up_a_slow_line():
    depth = nmea("SDDPT,3.0,0")
    with connect(INSTRUMENTS) as plotter, connect(RADIO) as radio:
        plotter.sendall(LARGEST * 3 + depth)
        assert read_until(radio, depth) == depth


def a_call_gets_through_its_own_connections_flood():
    flood = b"".join(padded(f"GPWPL,{i}", 80) for i in range(5000))
    with connect(INSTRUMENTS) as receiver, connect(RADIO) as radio:
        say_and_wait(receiver, flood[:40_000] + DISTRESS + flood[40_000:])

        # The 500 waypoints before it would take the line over a minute.
        assert read_until(radio, DISTRESS).index(DISTRESS) < 2000


def a_bridge_that_reconnects_leaves_no_old_depth():
    backlog = b"".join(padded(f"PFEC,{i}", 80) for i in range(20))
    end, new = nmea("PFEC,end"), nmea("SDDPT,2.0,0")
    with connect(RADIO) as display:
        choose(display, "480,other:5")
        with connect(INSTRUMENTS) as bridge:
            bridge.sendall(backlog + nmea("SDDPT,9.0,0") + end)
            bridge.shutdown(socket.SHUT_WR)
            assert bridge.recv(1) == b""  # The hub now knows that the connection has ended.
        with connect(INSTRUMENTS) as bridge:
            bridge.sendall(new)
            received = read_until(display, end)
        assert new in received and received.replace(new, b"") == backlog + end, received


def a_switch_drops_the_largest_list_and_spares_a_call():
    def satellites(talker):
        return b"".join(padded(f"{talker}GSV,99,{n},", 512) for n in range(1, 100))

    fix, notice = nmea("ECRMC,2,A"), nmea("MXTXT,01,01,01,RMC from instruments")
    tablets = [connect(TABLET) for _ in range(16)]
    with connect(GPS) as gps, connect(INSTRUMENTS) as plotter:
        for tablet in tablets:
            choose(tablet, "10000,GSV:1,TXT:2,DSC:3,RMC:4")
        say_and_wait(gps, nmea("GPRMC,0,A"))
        say_and_wait(plotter, nmea("ECRMC,1,A"))
        for tablet in tablets:
            assert read_until(tablet, b"\n") == nmea("GPRMC,0,A")

        # The first list takes each line five seconds, and the rest waits behind it.
        gps.sendall(satellites("GP"))
        for tablet in tablets:
            assert read_until(tablet, satellites("GP")[-512:]) == satellites("GP")
        say_and_wait(gps, satellites("GL") + nmea("GPRMC,1,A") + DISTRESS + nmea("GPRMC,2,V"))
        say_and_wait(plotter, fix)
        for tablet in tablets:
            assert read_until(tablet, fix) == notice + DISTRESS + fix
            tablet.close()


def a_full_port_with_a_limit_misses_what_is_old_but_not_a_call():
    """The largest report takes a display's line five seconds, and its limit is two."""
    waypoints, end = nmea("GPWPL,1") * 1000, nmea("PFEC,end")
    displays = [connect(DISPLAY) for _ in range(32)]
    with connect(INSTRUMENTS) as plotter, connect(TABLET) as tablet:
        for display in displays:
            choose(display, "10000,RTE:1,other:5")
        say_and_wait(plotter, LARGEST)
        for display in displays:
            assert read_until(display, LARGEST[-512:]) == LARGEST
        assert read_until(tablet, LARGEST[-512:]) == LARGEST

        # The second route has waited for nothing but the first, and the rest waits for it too.
        say_and_wait(plotter, DISTRESS + LARGEST + waypoints)
        assert read_until(tablet, waypoints) == DISTRESS + LARGEST + waypoints
        for display in displays:
            assert read_until(display, LARGEST[-512:]) == LARGEST
        say_and_wait(plotter, end)
        for display in displays:
            assert read_until(display, end) == DISTRESS + end
            display.close()


def hang_up_after_saying(words, last):
    """Has the hub find a device's words only after its connection is reset, as a busy hub may."""
    with connect(TABLET) as listener:
        device = connect(TABLET)
        device.setsockopt(socket.IPPROTO_TCP, socket.TCP_NODELAY, 1)
        device.setsockopt(socket.SOL_SOCKET, socket.SO_LINGER, struct.pack("ii", 1, 0))
        hub.send_signal(signal.SIGSTOP)
        os.waitpid(hub.pid, os.WUNTRACED)
        device.sendall(words)
        device.close()
        hub.send_signal(signal.SIGCONT)
        return read_until(listener, last)


def connections_that_pile_up_keep_their_order():
    """The hub finds them all at once, and already reset. Their tasks start in any order."""
    end = nmea("GPWPL,end")
    depths = [nmea(f"SDDPT,{metres}.0,0") for metres in range(25)]
    with connect(RADIO) as radio, connect(GPS) as plotter:
        plotter.sendall(LONG_WAYPOINT)
        read_until(radio, LONG_WAYPOINT)
        hub.send_signal(signal.SIGSTOP)
        os.waitpid(hub.pid, os.WUNTRACED)
        for depth in depths:
            with dial(INSTRUMENTS) as script:
                script.setsockopt(socket.SOL_SOCKET, socket.SO_LINGER, struct.pack("ii", 1, 0))
                script.sendall(depth)
        hub.send_signal(signal.SIGCONT)
        plotter.sendall(end)
        assert read_until(radio, end) == depths[-1] + end


def a_call_outlives_its_radio():
    assert hang_up_after_saying(nmea("PMUXS,480") + DISTRESS, DISTRESS) == DISTRESS


def all_that_arrived_is_passed_on_wherever_a_write_fails():
    """The reply to a request is the write that fails, whatever has been read by then."""
    rng, last = random.Random(0), nmea("GPWPL,last")
    for count in [1, 2, 3, 5, 20, 50, 100, 250] * 2:
        lines = [nmea(f"GPRTE,2,{part},c,0,{'x' * rng.randrange(120)}") for part in (1, 2) * count]
        lines.append(last)
        said = b"".join(lines)
        lines.insert(rng.randrange(len(lines)), nmea("PMUXS,480"))
        heard = hang_up_after_saying(b"".join(lines), last)
        assert heard == said, f"{count} routes were cut short"


with running_hub(CONFIG) as (hub, _):
    a_flood_leaves_readings_and_reports_intact()
    the_largest_report_reaches_a_full_port()
    the_largest_report_does_not_hold_up_a_slow_line()
    a_call_gets_through_its_own_connections_flood()
    a_bridge_that_reconnects_leaves_no_old_depth()
    a_switch_drops_the_largest_list_and_spares_a_call()
    a_full_port_with_a_limit_misses_what_is_old_but_not_a_call()
    a_stalled_listener_is_not_buried_and_still_talks()
    all_that_arrived_is_passed_on_wherever_a_write_fails()
    connections_that_pile_up_keep_their_order()
    a_call_outlives_its_radio()
    with connect(RADIO):
        hub.terminate()
        assert hub.wait(10) == 0
