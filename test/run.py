#!/usr/bin/env python3
# Checks the built server with real sockets and files. It runs in an empty folder, with the
# program's path in PROGRAM and a free port in PORT.
import http.client
import json
import os
import subprocess

PORT = int(os.environ["PORT"])
SETTINGS = {"FINANCE_NAME": "finance", "FINANCE_PASSWORD": "finance password"}


def start():
    server = subprocess.Popen([os.environ["PROGRAM"]], env=os.environ | SETTINGS, stdout=subprocess.PIPE)
    assert server.stdout.readline(), "the server didn't start"
    return server


def call(token, method, path, body=None):
    connection = http.client.HTTPConnection("127.0.0.1", PORT, timeout=60)
    headers = {"Content-Type": "application/json"}
    if token:
        headers["Authorization"] = f"Bearer {token}"
    connection.request(method, path, None if body is None else json.dumps(body), headers)
    response = connection.getresponse()
    text = response.read()
    connection.close()
    assert response.status < 300, (method, path, response.status, text)
    return json.loads(text) if text else None


def log_in(name):
    return call(None, "POST", "/login", {"name": name, "password": f"{name} password"})["token"]


server = start()
try:
    finance = log_in("finance")
    invitation = call(finance, "POST", "/employees", {"name": "ann"})

    # The invitation is really on the disk.
    server.kill()
    server.wait()
    server = start()
    call(None, "POST", "/join", {"code": invitation["code"], "password": "ann password"})
    log_in("ann")

    server.terminate()
    assert server.wait(30) == 0, "the server didn't stop cleanly"
finally:
    server.kill()
