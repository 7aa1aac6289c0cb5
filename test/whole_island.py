#!/usr/bin/env python3
"""Runs the built broker over real sockets, on a made-up list the size of Ireland's townlands."""
import json
import os
import socket
import subprocess
import time
from concurrent.futures import ThreadPoolExecutor

PORT = int(os.environ["PORT"])
COUNTIES, PARISHES, PLACES = 32, 2_560, 64_000
NAMESAKES = 320  # how many places are called Glebe, which is more than the real number
COLLECTORS, NOTES_EACH = 20, 600  # over the 500 that a new follower is sent in one step
MAX_TEXT_SIZE = 16_000


def write_files():
    def place(n):
        name = "Glebe" if n % (PLACES // NAMESAKES) == 0 else f"B{n % 2_999}"
        return {
            "id": f"t{n}",
            "parish": f"p{n * PARISHES // PLACES}",
            "names": [name, f"Baile {n}"],
            "neighbors": [f"t{other}" for other in range(max(n - 3, 0), n)],
        }

    listing = {
        "counties": [{"id": f"c{n}", "names": [f"C{n}"]} for n in range(COUNTIES)],
        "parishes": [
            {"id": f"p{n}", "names": [f"P{n}"], "county": f"c{n * COUNTIES // PARISHES}"}
            for n in range(PARISHES)
        ],
        "places": [place(n) for n in range(PLACES)],
    }
    with open("places.json", "w") as file:
        json.dump(listing, file)
    with open("people", "w") as file:
        for n in range(COLLECTORS + 1):
            print(f"collector{n} 1 collector{n}-0123456789abcdef", file=file)
        for n in range(COUNTIES + 1):
            print(f"researcher{n} 2 researcher{n}-0123456789abcdef", file=file)


class Client:
    def __init__(self, name):
        self.stream = socket.create_connection(("127.0.0.1", PORT), timeout=60).makefile("rwb")
        self.welcome = self.ask("sign_in", token=f"{name}-0123456789abcdef")

    def receive(self):
        return json.loads(self.stream.readline())

    def ask(self, op, **fields):
        self.stream.write(json.dumps({"op": op, **fields}).encode() + b"\n")
        self.stream.flush()
        return self.receive()


def start():
    options = ["--listen", f"127.0.0.1:{PORT}", "--places", "places.json", "--people", "people"]
    server = subprocess.Popen([os.environ["PROGRAM"], *options], stdout=subprocess.PIPE)
    assert server.stdout.readline().startswith(b"listening")
    return server


def timed(step, *arguments):
    began = time.monotonic()
    result = step(*arguments)
    print(f"{step.__name__}: {time.monotonic() - began:.2f} s")
    return result


def follow_counties():
    researchers = [Client(f"researcher{n}") for n in range(COUNTIES)]
    for n, researcher in enumerate(researchers):
        assert researcher.ask("follow", area=f"c{n}") == {"type": "ok"}
        assert researcher.ask("listen") == {"type": "ok"}
    return researchers


def publish_largest_notes(researchers):
    """The commonest name, with as many other names as fit, and then with the longest line."""
    collector = Client(f"collector{COLLECTORS}")
    names = " ".join(f"B{n}" for n in range(2_999))[:MAX_TEXT_SIZE]
    assert collector.ask("publish", place="Glebe", text=names + "x")["code"] == "bad_request"
    tie = collector.ask("publish", place="Glebe", text="\x01" * MAX_TEXT_SIZE)
    assert tie["status"] == "doubtful" and len(tie["places"]) == NAMESAKES
    assert researchers[0].receive()["written"]["text"] == "\x01" * MAX_TEXT_SIZE
    assert researchers[0].ask("resolve", note=1, revision=1, place="t0")["status"] == "certain"
    for researcher in researchers[1:]:
        assert researcher.receive()["status"] == "doubtful"
    for researcher in researchers:
        assert researcher.receive()["event"] == "resolved"

    assert collector.ask("publish", place="Glebe", text=names, parish="P0")["reason"] == "named"
    assert researchers[0].receive()["written"]["text"] == names


def publish_most_addresses(researchers):
    """As many different addresses as fit, in lower case. Only the first parish has a Glebe."""
    collector = Client(f"collector{COLLECTORS}")
    parishes = [0] + [n for n in range(PARISHES) if n % (PARISHES // NAMESAKES) != 0]
    text = "".join(f"glebe,p{n}." for n in parishes)[:MAX_TEXT_SIZE].rpartition(".")[0]
    reply = collector.ask("publish", place="Glebe", text=text)
    assert reply["reason"] == "conflict", reply
    assert [place["id"] for place in reply["places"]] == ["t0"], reply
    for county in {n * COUNTIES // PARISHES for n in parishes[: text.count("glebe")]}:
        assert researchers[county].receive()["written"]["text"] == text


def publish_together(researchers):
    """Each collector works in a county of their own, and each note names a neighbor."""
    first_place = lambda county: county * PLACES // COUNTIES

    def collect(county):
        collector = Client(f"collector{county}")
        for n in range(NOTES_EACH):
            glebe = first_place(county) + n % 10 * (PLACES // NAMESAKES)
            reply = collector.ask("publish", place="Glebe", text=f"A well by Baile {glebe + 1}.")
            assert [place["id"] for place in reply["places"]] == [f"t{glebe}"], reply

    def read(county):
        for _ in range(NOTES_EACH):
            assert researchers[county].receive()["collector"] == f"collector{county}"

    with ThreadPoolExecutor(2 * COLLECTORS) as pool:
        jobs = [pool.submit(job, n) for n in range(COLLECTORS) for job in (collect, read)]
        for job in jobs:
            job.result()


def catch_up():
    newcomer = Client(f"researcher{COUNTIES}")
    for n in range(COUNTIES):
        assert newcomer.ask("follow", area=f"c{n}") == {"type": "ok"}
    assert newcomer.ask("listen") == {"type": "ok"}
    count = COLLECTORS * NOTES_EACH + 3
    assert sorted(newcomer.receive()["note"] for _ in range(count)) == list(range(1, count + 1))


def publish_unlisted_names():
    """Each has to take under a second, though the last is near some 1,700 places."""
    collector = Client("researcher0")  # who may teach, and has no recent locations
    replies = []
    for place, text in [("Tobar", "Tobar, P3."), ("Globe", "A well."), ("Baile1234", "A well.")]:
        began = time.monotonic()
        replies.append(collector.ask("publish", place=place, text=text))
        assert time.monotonic() - began < 1, place
    assert [reply["reason"] for reply in replies] == ["unlisted", "spelling", "spelling"]
    assert len(replies[1]["places"]) == NAMESAKES
    assert replies[2]["places"] == collector.ask("find", name="Baile1234")["near"]

    longest = "a " * 99 + "bc"
    assert collector.ask("teach", name=longest, place="t7") == {"type": "ok"}
    reply = collector.ask("publish", place=longest, text="a " * (MAX_TEXT_SIZE // 2))
    assert reply["reason"] == "only", reply


def go_on_site():
    assert Client("collector2").ask("check_in", at="t63800", on_site=True) == {"type": "ok"}


def publish_on_site():
    """The site has outlasted a kill, and outweighs as many other names as fit."""
    names = " ".join(f"B{n}" for n in range(2_999))[:MAX_TEXT_SIZE]
    reply = Client("collector2").ask("publish", place="Glebe", text=names)
    assert reply["reason"] == "on_site", reply
    assert [place["id"] for place in reply["places"]] == ["t63800"], reply


def publish_slowest_note():
    """Other clients are answered while all those places are weighed against the most names."""
    collector, other = Client("collector0"), Client("collector1")
    names = " ".join(f"B{n}" for n in range(2_999))[:MAX_TEXT_SIZE]
    with ThreadPoolExecutor(1) as pool:
        began = time.monotonic()
        job = pool.submit(collector.ask, "publish", place="Baile1234", text=names)
        longest_wait = 0
        while not job.done():
            asked = time.monotonic()
            assert len(other.ask("find", name="Baile 7")["places"]) == 1
            longest_wait = max(longest_wait, time.monotonic() - asked)
    assert job.result()["reason"] == "spelling"
    assert longest_wait < (time.monotonic() - began) / 2, longest_wait


write_files()
server = timed(start)
try:
    researchers = follow_counties()
    timed(publish_largest_notes, researchers)
    timed(publish_most_addresses, researchers)
    timed(publish_together, researchers)
    go_on_site()
    server.kill()
    server.wait()

    server = timed(start)
    timed(catch_up)
    timed(publish_unlisted_names)
    timed(publish_on_site)
    timed(publish_slowest_note)
    server.terminate()
    assert server.wait(timeout=30) == 0
finally:
    server.kill()
