#!/usr/bin/env python3
"""Runs README.md's examples on the built server, and checks the replies that it shows."""
import json
import os
import re
import subprocess
from pathlib import Path

# These differ on each run.
VARYING = {"id", "started_at", "sentence"}


def comparable(reply):
    def without_varying(fields):
        return {name: None if name in VARYING else value for name, value in fields.items()}

    return json.loads(reply, object_hook=without_varying) if reply.startswith("{") else reply


def run_in_one_shell(commands):
    """Returns what each command printed."""
    script = "\necho ---\n".join(commands).replace(":8080", f":{os.environ['PORT']}")
    shell = subprocess.run(["bash", "-ec", script], stdout=subprocess.PIPE, check=True, timeout=120)
    return [printed.strip() for printed in shell.stdout.decode().split("---\n")]


# Each example is a block of commands, with any reply in a block straight after it.
readme = (Path(__file__).resolve().parent.parent / "README.md").read_text(encoding="utf-8")
examples = re.findall(r"```sh\n(.*?)\n```\n(?:```(?:json|text)\n(.*?)\n```)?", readme, re.DOTALL)
assert examples, "README.md has no examples"

server = subprocess.Popen([os.environ["PROGRAM"]], stdout=subprocess.PIPE)
try:
    server.stdout.readline()  # It says when it's ready.
    replies = run_in_one_shell([command for command, _ in examples])
finally:
    server.terminate()
    server.wait()

assert len(replies) == len(examples)
for (command, shown), reply in zip(examples, replies):
    assert comparable(reply) == comparable(shown), f"{command}\nprinted {reply}\nand not {shown}"
