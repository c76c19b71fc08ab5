#!/usr/bin/env python3
"""Runs the built daemon with real sockets, signals and helpers, on a large menu and under load."""
import json
import os
import pathlib
import resource
import signal
import socket
import subprocess
import time
from concurrent.futures import ThreadPoolExecutor

PROGRAM = os.environ["PROGRAM"]
BUNDLES = 5000
CUSTOMERS = 600
GIVERS = 200
TERMS = "ዋጋው ከቀሪ ሂሳብዎ ላይ ይቀነሳል። " * 1000
HELPERS = {
    "sell": 'echo "$@" >> sold; sleep 0.1',
    "slow": "touch started; sleep 4",
    "hang": "sleep 100 & echo $! > grandchild; wait",
}


def both(text):
    return {"am": text, "en": text}


def bundle(name, helper, label):
    return {"type": "bundle", "id": name, "label": both(label), "price": 5, "helper": helper}


def write_menu(title):
    many = [bundle(f"b{n}", "sell", f"ጥቅል {n}") for n in range(BUNDLES)]
    gifts = [{**bundle(f"g{n}", "hang", f"ስጦታ {n}"), "gift_helper": "sell"} for n in range(BUNDLES)]
    items = [bundle(name, name, name) for name in HELPERS] + [
        {"type": "menu", "id": "many", "label": both("Many"), "items": many},
        {"type": "text", "id": "terms", "label": both("Terms"), "text": both(TERMS)},
        {"type": "menu", "id": "gifts", "label": both("Gifts"), "items": gifts},
    ]
    menu = {"default_language": "en", "title": both(title), "items": items}
    pathlib.Path("menu.new").write_text(json.dumps(menu))
    os.rename("menu.new", "menu.json")


def start(helper_timeout="30s"):
    global daemon
    flags = "--socket menud.sock --menu menu.json --data data --helpers helpers --idle-timeout 5m"
    command = [PROGRAM, "serve", *flags.split(), "--helper-timeout", helper_timeout]
    command += ["--gift-limit", "15"]
    daemon = subprocess.Popen(command, stdout=subprocess.PIPE)
    assert daemon.stdout.readline() == b"ready\n"


def wait_until(condition):
    deadline = time.monotonic() + 60
    while not (result := condition()):
        assert time.monotonic() < deadline, "gave up waiting"
        time.sleep(0.02)
    return result


def exchange(line):
    with socket.socket(socket.AF_UNIX) as connection:
        connection.connect("menud.sock")
        connection.settimeout(60)
        connection.sendall(line + b"\n")
        return connection.makefile("rb").readline()


def ask(**request):
    """Repeats the request until it's answered, as a gateway would."""

    def attempt():
        try:
            line = exchange(json.dumps(request).encode())
        except (ConnectionError, FileNotFoundError):
            return None
        return line and json.loads(line)["type"] != "try_again" and json.loads(line)

    reply = wait_until(attempt)
    text = reply["text"]
    assert len(text) <= 182 if text.isascii() else len(text.encode("utf-16-be")) <= 160, text
    return reply


def press(phone, shown, key):
    return ask(type="press", phone=phone, screen=shown["screen"], key=key)


def dial(phone, keys="", call="first"):
    shown = ask(type="dial", phone=phone, call=call)
    for key in keys:
        shown = press(phone, shown, key)
    return shown


def read_every_page(phone, key):
    shown, lines = dial(phone, key), []
    while True:
        lines += [line for line in shown["text"].split("\n") if line not in ("9. More", "0. Back")]
        if "9. More" not in shown["text"]:
            return lines
        shown = press(phone, shown, "9")


def test_paging_loses_nothing():
    labels = [line[3:] for line in read_every_page("2511", "4") if line != "Many"]
    assert labels == [f"ጥቅል {n} 5 Br" for n in range(BUNDLES)]
    assert " ".join(read_every_page("2512", "5")) == TERMS.strip()


def test_bad_requests_are_refused():
    for line in [b"", b"\xff", b"[" * 4000, b"x" * 5000, b'{"type":"dial","phone":"-1","call":"a"}']:
        assert json.loads(exchange(line))["type"] == "invalid", line


def test_the_longest_dial_string_pages_as_its_keys_do():
    for first in "456":
        keys = first + "9" * 78
        string = "*".join(keys + "1") + "*"
        assert len(string) == 160
        shown = ask(type="dial", phone="25161" + first, call="first", keys=string)
        assert shown["text"] == dial("25162" + first, keys + "1")["text"]

        too_long = {"type": "dial", "phone": "25161" + first, "call": "second", "keys": string + "1"}
        assert json.loads(exchange(json.dumps(too_long).encode()))["type"] == "invalid"
        command = [PROGRAM, "dial", "--socket", "menud.sock", "--phone", "25163" + first]
        printed = subprocess.check_output(command + ["--call", "first", "--keys", string], text=True)
        assert printed.split("\n", 1)[1] == shown["text"] + "\n"
        assert press("25161" + first, shown, "0")["type"] == "display"


def test_sighup_reloads():
    write_menu("Reloaded")
    daemon.send_signal(signal.SIGHUP)
    command = [PROGRAM, "dial", "--socket", "menud.sock", "--phone", "2513", "--call"]
    wait_until(lambda: b"Reloaded" in subprocess.check_output(command + [str(time.monotonic())]))


def test_a_kill_under_load_charges_nobody_twice():
    sold = pathlib.Path("sold")
    sold.touch()
    phones = [f"2519{n:08}" for n in range(CUSTOMERS)]
    with ThreadPoolExecutor(100) as pool:
        receipts = pool.map(lambda phone: dial(phone, "11"), phones)
        wait_until(lambda: sold.read_text().count("\n") > CUSTOMERS / 3)
        daemon.kill()
        daemon.wait()
        start()
        receipts = list(receipts)

    wait_until(lambda: "In progress" not in dial(phones[-1], call=str(time.monotonic()))["text"])
    charged = [line.split()[1] for line in sold.read_text().splitlines()]
    assert len(charged) == len(set(charged))
    for phone, receipt in zip(phones, receipts):
        if "In progress" not in receipt["text"]:
            assert "Purchase complete" in receipt["text"] and phone in charged, receipt


def test_sigterm_lets_a_helper_finish():
    dial("2514", "21")
    wait_until(lambda: os.path.exists("started"))
    daemon.terminate()
    assert daemon.wait(60) == 0
    start()
    assert "Purchase complete" in dial("2514", call="second")["text"]


def limit_file_size(size):
    resource.prlimit(daemon.pid, resource.RLIMIT_FSIZE, (size, resource.RLIM_INFINITY))


def test_an_answer_outlasts_failing_writes():
    assert "In progress" in dial("2517", "21")["text"]
    limit_file_size(0)
    time.sleep(3)
    limit_file_size(resource.RLIM_INFINITY)
    mended = time.monotonic()
    wait_until(lambda: "Purchase complete" in dial("2517", call=str(time.monotonic()))["text"])
    assert time.monotonic() - mended < 10


def test_a_helper_that_is_open_for_writing_charges_nobody():
    with open("helpers/sell", "a"):
        assert dial("2518", "11")["text"] == "sell\nPurchase failed. You were not charged."
    assert " 2518 " not in pathlib.Path("sold").read_text()
    assert dial("2518", "011", call="second")["text"] == "sell\nPurchase complete."


def test_a_hung_helper_is_killed_with_its_children():
    daemon.terminate()
    daemon.wait(60)
    start(helper_timeout="2s")
    dial("2515", "31")
    command = [PROGRAM, "unconfirmed", "--socket", "menud.sock"]
    wait_until(lambda: b" 2515 hang 5.00\n" in subprocess.check_output(command))
    assert not os.path.exists(f"/proc/{int(pathlib.Path('grandchild').read_text())}")


def give_until_refused(phone):
    """Returns how many times Send was taken."""

    def dial_for_a_menu():
        shown = dial(phone, call=str(time.monotonic()))
        return "screen" in shown and shown

    for sent in range(10):
        shown = wait_until(dial_for_a_menu)
        if "Main menu" in shown["text"]:
            shown = press(phone, shown, "0")
        for key in ["6", "1", "2", "9" * 4000, "0" + phone[3:], "2", "+2517" + phone[4:], "1"]:
            shown = press(phone, shown, key)
        if shown["text"] == "That is over your daily gift limit.\n0. Main menu":
            return sent
        assert f"\nFor 07{phone[4:]}\n" in shown["text"] and "not charged" not in shown["text"], shown


def test_a_kill_under_load_takes_nobody_over_the_gift_limit():
    sold = pathlib.Path("sold")
    phones = [f"25191{n:07}" for n in range(GIVERS)]
    with ThreadPoolExecutor(50) as pool:
        counts = pool.map(give_until_refused, phones)
        wait_until(lambda: sold.read_text().count(" g0 ") > 2 * GIVERS)
        daemon.kill()
        daemon.wait()
        start(helper_timeout="2s")  # An interrupted gift is in progress until 15 s past this.
        assert list(counts) == [3] * GIVERS

    gifts = [line.split()[1:] for line in sold.read_text().splitlines() if " g0 " in line]
    assert all(gift[1:] == ["g0", "5.00", "2517" + gift[0][4:]] for gift in gifts)
    assert all(sum(gift[0] == phone for gift in gifts) <= 3 for phone in phones)


os.mkdir("helpers")
for name, script in HELPERS.items():
    helper = pathlib.Path("helpers", name)
    helper.write_text(f"#!/bin/sh\n{script}\n")
    helper.chmod(0o755)

write_menu("Welcome")
start()
try:
    for name, test in list(globals().items()):
        if name.startswith("test_"):
            began = time.monotonic()
            test()
            print(f"{name}: {time.monotonic() - began:.1f} s")
finally:
    daemon.kill()
    daemon.wait()
