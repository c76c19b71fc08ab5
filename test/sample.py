#!/usr/bin/env python3
"""Runs the built daemon on the sample's menu and its real helpers, afresh for each test."""
import contextlib
import json
import os
import pathlib
import stat
import subprocess

PROGRAM = os.environ["PROGRAM"]
SAMPLE = pathlib.Path(__file__).resolve().parent.parent / "sample"


def serve_command(socket="menud.sock", data="data", menu=SAMPLE / "menu.json"):
    options = ["--socket", socket, "--data", data, "--menu", menu, "--helpers", SAMPLE / "helpers"]
    return [PROGRAM, "serve", *options]


@contextlib.contextmanager
def running_daemon():
    daemon = subprocess.Popen(serve_command(), stdout=subprocess.PIPE)
    try:
        assert daemon.stdout.readline() == b"ready\n"
        yield
    finally:
        daemon.kill()
        daemon.wait()


def call(command, *options):
    return subprocess.check_output([PROGRAM, command, "--socket", "menud.sock", *options], text=True)


def dial(call_id, keys=""):
    return call("dial", "--phone", "251911000001", "--call", call_id, "--keys", keys)


def press(shown, key):
    return call("press", "--phone", "251911000001", "--screen", shown.split()[1], "--key", key)


@running_daemon()
def test_each_of_the_sample_helpers_answers_is_told():
    receipts = {
        "4*2*1*5*2*0711000002": "Monthly 2GB\nFor 0711000002\n"
        "That number can't receive it. You were not charged.",
        "1*9*1": "Monthly 50GB\nYour balance is too low.",
        "2*2": "Weekly 100 min\nPurchase complete.",
    }
    for keys, receipt in receipts.items():
        assert press(dial(keys, keys), "1") == f"end - gsm7\n{receipt}\n"
        press(dial(f"after {keys}"), "0")
    assert call("unconfirmed") == ""


@running_daemon()
def test_the_data_is_private_and_a_second_daemon_is_refused():
    shown = dial("a")
    data = pathlib.Path("data")
    assert stat.S_IMODE(data.stat().st_mode) == 0o700
    assert {stat.S_IMODE(file.stat().st_mode) for file in data.iterdir()} == {0o600}

    assert subprocess.run(serve_command(data="other"), timeout=60).returncode == 1
    assert subprocess.run(serve_command(socket="other.sock"), timeout=60).returncode == 3
    voice = "ድምፅ\n1. ዕለታዊ 20 ደቂቃ 5 ብር\n2. ሳምንታዊ 100 ደቂቃ 25 ብር\n0. ተመለስ\n"
    assert press(shown, "2") == f"continue 2 ucs2\n{voice}"


def test_an_empty_list_is_refused_before_anything_is_made():
    menu = json.loads((SAMPLE / "menu.json").read_text())
    menu["items"][1]["items"] = []
    pathlib.Path("menu.json").write_text(json.dumps(menu))
    for command in [[PROGRAM, "check", "--menu", "menu.json"], serve_command(menu="menu.json")]:
        refused = subprocess.run(command, capture_output=True, text=True, timeout=60)
        assert (refused.returncode, refused.stdout) == (1, "")
        assert "\"items[1].items\": can't be empty" in refused.stderr
    assert os.listdir() == ["menu.json"]


os.umask(0o022)
for name, test in list(globals().items()):
    if name.startswith("test_"):
        os.mkdir(name)
        os.chdir(name)
        test()
        os.chdir("..")
