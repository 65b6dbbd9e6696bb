"""Starts the built server and calls it. PROGRAM is its path, and PORT is a free port."""
import http.client
import json
import os
import subprocess


class Server:
    def __enter__(self):
        settings = {**os.environ, "ADMIN_NAME": "admin", "ADMIN_PASSWORD": "admin password"}
        self.process = subprocess.Popen([os.environ["PROGRAM"]], env=settings, stdout=subprocess.PIPE)
        assert self.process.stdout.readline(), "the server didn't start"
        return self

    def __exit__(self, *_):
        self.process.kill()
        self.process.wait()


class Client:
    def __init__(self, path, name):
        """Signs in by `path`, which is /join or /login."""
        self.headers = {"Content-Type": "application/json"}
        login = {"name": name, "password": f"{name} password"}
        token = self.call("POST", path, login)["token"]
        self.headers["Authorization"] = f"Bearer {token}"

    def request(self, method, path, body=None):
        """Returns the response's status and bytes."""
        connection = http.client.HTTPConnection("127.0.0.1", int(os.environ["PORT"]), timeout=60)
        connection.request(method, path, None if body is None else json.dumps(body), self.headers)
        response = connection.getresponse()
        text = response.read()
        connection.close()
        return response.status, text

    def call(self, method, path, body=None, status=200):
        """Returns the response's JSON, once it has checked the status."""
        answered, text = self.request(method, path, body)
        assert answered == status, (method, path, answered, text[:300])
        return json.loads(text) if text else None
