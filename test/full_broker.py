#!/usr/bin/env python3
"""Fills the built broker with clients. It allows as many as its open files do, so it's given few."""
import json
import os
import resource
import socket
import subprocess

PORT = int(os.environ["PORT"])
MAX_FILES = 256
TOKEN = "nora-0123456789abcdef"


def start():
    with open("places.json", "w") as file:
        json.dump({"counties": [], "parishes": [], "places": []}, file)
    with open("people", "w") as file:
        print(f"nora 1 {TOKEN}", file=file)
    options = ["--listen", f"127.0.0.1:{PORT}", "--places", "places.json", "--people", "people"]
    return subprocess.Popen(
        [os.environ["PROGRAM"], *options],
        stdout=subprocess.PIPE,
        preexec_fn=lambda: resource.setrlimit(resource.RLIMIT_NOFILE, (MAX_FILES, MAX_FILES)),
    )


def ask(stream, op, **fields):
    stream.write(json.dumps({"op": op, **fields}).encode() + b"\n")
    stream.flush()
    line = stream.readline()
    assert line, "the broker closed the connection with no reply"
    return json.loads(line)


def fill():
    """Returns the clients that were let in, and the reply to the first that wasn't."""
    clients = []
    for _ in range(MAX_FILES):
        stream = socket.create_connection(("127.0.0.1", PORT), timeout=60).makefile("rwb")
        reply = ask(stream, "sign_in", token=TOKEN)
        if reply["type"] != "signed_in":
            return clients, reply
        clients.append(stream)
    raise AssertionError("the broker was never full")


server = start()
try:
    assert server.stdout.readline().startswith(b"listening")
    clients, refusal = fill()
    assert refusal["type"] == "error" and refusal["code"] == "try_later", refusal
    assert len(clients) > MAX_FILES // 2, len(clients)
    for client in clients:
        assert ask(client, "find", name="Ballybeg")["type"] == "found"
finally:
    server.kill()
