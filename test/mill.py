"""Starts the built server and sends it requests, for the scripts beside this file."""
import http.client
import json
import os
import subprocess
import time
from collections import Counter
from contextlib import contextmanager
from decimal import Decimal

slowest = Counter()  # in seconds, by route


@contextmanager
def running(**settings):
    """Runs the server with these environment variables, and kills it afterward."""
    env = dict(os.environ, **settings)
    server = subprocess.Popen([os.environ["PROGRAM"]], env=env, stdout=subprocess.PIPE)
    try:
        assert server.stdout.readline(), "the server didn't start"
        yield
    finally:
        server.kill()
        server.wait()


def send(method, path, token=None, body=None, source="127.0.0.1", key=None):
    """Returns the status and the reply, whose amounts are exact."""
    port = int(os.environ["PORT"])
    connection = http.client.HTTPConnection("127.0.0.1", port, 60, (source, 0))
    headers = {"content-type": "application/json"}
    if token:
        headers["authorization"] = f"Bearer {token}"
    if key:
        headers["idempotency-key"] = key
    began = time.monotonic()
    connection.request(method, path, None if body is None else json.dumps(body), headers)
    reply = connection.getresponse()
    text = reply.read()
    connection.close()
    route = method + " " + "/".join(part for part in path.split("/") if len(part) < 24)
    slowest[route] = max(slowest[route], time.monotonic() - began)
    return reply.status, json.loads(text, parse_float=Decimal)
