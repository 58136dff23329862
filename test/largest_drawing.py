#!/usr/bin/env python3
"""Sends the largest drawing allowed to the built server, and one that's a byte larger. After a kill
and a restart, the first has to come back whole, and the second has to have left no entry."""
import http.client, json, os, subprocess, time, uuid

LIMIT = 25_000_000
PASSWORD = "a-password"


def request(method, path, body=None, headers={}):
    connection = http.client.HTTPConnection("127.0.0.1", int(os.environ["PORT"]), timeout=60)
    connection.request(method, path, body, headers)
    reply = connection.getresponse()
    return reply, reply.read()


def post(cookie, export, body, content_type="application/json"):
    headers = {"cookie": cookie, "content-type": content_type, "idempotency-key": str(uuid.uuid4())}
    return request("POST", f"/_calls/{export}", body, headers)


def call(cookie, export, **arguments):
    reply, body = post(cookie, export, json.dumps(arguments))
    assert reply.status == 200, (export, reply.status, body)
    return json.loads(body)


def sign_in(email):
    reply, body = post("", "account/sign_in", json.dumps({"email": email, "password": PASSWORD}))
    assert reply.status == 200, (reply.status, body)
    return reply.getheader("set-cookie").split(";")[0]


def submit(cookie, number, sheet, drawing):
    arguments = dict(number=number, sheet=sheet, label="0", title="Survey", reason="New.", drawing=1)
    boundary = uuid.uuid4().hex
    start = (
        f'--{boundary}\r\ncontent-disposition: form-data; name="arguments"\r\n\r\n'
        f"{json.dumps(arguments)}\r\n"
        f'--{boundary}\r\ncontent-disposition: form-data; name="drawing"; filename="survey.pdf"\r\n'
        "content-type: application/pdf\r\n\r\n"
    )
    body = start.encode() + drawing + f"\r\n--{boundary}--\r\n".encode()
    return post(cookie, "sheets/submit", body, f"multipart/form-data; boundary={boundary}")


def start_server():
    settings = {"ADMIN_EMAIL": "admin@example.com", "ADMIN_PASSWORD": PASSWORD}
    return subprocess.Popen([os.environ["PROGRAM"]], env=os.environ | settings)


def wait_until_up():
    for _ in range(600):
        try:
            if request("GET", "/healthz")[0].status == 200:
                return
        except ConnectionError:
            pass
        time.sleep(0.1)
    raise SystemExit("the server didn't start")


def main():
    server = start_server()
    try:
        wait_until_up()
        call(sign_in("admin@example.com"), "samples/load", password=PASSWORD)
        contractor = sign_in("dunmore@wrenfield.example")
        number = call(contractor, "worklist/mine")[0]["number"]
        entry_count = len(call(contractor, "records/show", number=number)["entry_days"])

        largest = b"%PDF-1.7" + os.urandom(LIMIT - 8)
        reply, body = submit(contractor, number, "V-1", largest)
        assert reply.status == 200, (reply.status, body)
        reply, body = submit(contractor, number, "V-2", largest + b"!")
        assert reply.status == 400 and b"That file is too large." in body, (reply.status, body)

        server.kill()
        server.wait()
        server = start_server()
        wait_until_up()
        assert len(call(contractor, "records/show", number=number)["entry_days"]) == entry_count + 1
        address = f"/drawings/{number}/{entry_count + 1}"
        _, saved = request("GET", address, None, {"cookie": contractor})
        assert saved == largest, "the drawing came back changed"
    finally:
        server.kill()
        server.wait()


main()
