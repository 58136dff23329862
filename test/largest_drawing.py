#!/usr/bin/env python3
"""Sends the largest drawing allowed to the built server, and one that's a byte larger. After a kill
and a restart, the first has to come back whole, and the second has to have left no entry. Then sends
the largest set, without a file and with that drawing."""
import http.client, json, os, subprocess, time, uuid

LIMIT = 25_000_000
PASSWORD = "a-password"


def request(method, path, body=None, headers={}):
    connection = http.client.HTTPConnection("127.0.0.1", int(os.environ["PORT"]), timeout=60)
    connection.request(method, path, body, headers)
    reply = connection.getresponse()
    return reply, reply.read()


def post(cookie, export, body, content_type="application/json"):
    headers = {"cookie": cookie, "content-type": content_type, "idempotency-key": str(uuid.uuid4())}
    return request("POST", f"/_calls/{export}", body, headers)


def call(cookie, export, **arguments):
    reply, body = post(cookie, export, json.dumps(arguments))
    assert reply.status == 200, (export, reply.status, body)
    return json.loads(body)


def sign_in(email):
    reply, body = post("", "account/sign_in", json.dumps({"email": email, "password": PASSWORD}))
    assert reply.status == 200, (reply.status, body)
    return reply.getheader("set-cookie").split(";")[0]


def submit(cookie, number, sheet, drawing):
    arguments = dict(number=number, sheet=sheet, label="0", title="Survey", reason="New.")
    return upload(cookie, "sheets/submit", arguments, drawing)


def upload(cookie, export, arguments, drawing):
    boundary = uuid.uuid4().hex
    start = (
        f'--{boundary}\r\ncontent-disposition: form-data; name="arguments"\r\n\r\n'
        f"{json.dumps(arguments | {'drawing': 1}, ensure_ascii=False)}\r\n"
        f'--{boundary}\r\ncontent-disposition: form-data; name="drawing"; filename="survey.pdf"\r\n'
        "content-type: application/pdf\r\n\r\n"
    )
    body = start.encode() + drawing + f"\r\n--{boundary}--\r\n".encode()
    return post(cookie, export, body, f"multipart/form-data; boundary={boundary}")


# No letter takes more bytes than this one.
def largest_set(number):
    line, reason = "𠮷" * 120, "𠮷" * 2000
    row = dict(label="AB12", title=line, description=reason)
    rows = [row | {"sheet": f"ABCDEFGH-{i:03}"} for i in range(200)]
    return dict(number=number, rows=rows, name=line, reason=reason)


def try_largest_set(contractor, number, drawing):
    arguments = largest_set(number)
    call(contractor, "sets/submit", **arguments)
    call(contractor, "sets/withdraw", number=number, set=1, reason="It has no file.")

    reply, body = upload(contractor, "sets/submit", arguments, drawing + b"!")
    assert reply.status == 400 and b"That file is too large." in body, (reply.status, body)
    reply, body = upload(contractor, "sets/submit", arguments, drawing)
    assert reply.status == 200, (reply.status, body)

    call(sign_in("reviewer@wrenfield.example"), "sets/approve", number=number, set=2, reason="Yes.")
    sheets = call(contractor, "records/show", number=number)["record"]["sheets"]
    approved = [it["in_force"]["submitted"] for it in sheets if it["number"].startswith("ABCDEFGH")]
    assert [it["reason"] for it in approved] == [arguments["reason"]] * 200
    [entry] = {it["entry"] for it in approved}
    _, saved = request("GET", f"/drawings/{number}/{entry}", None, {"cookie": contractor})
    assert saved == drawing, "the set's drawing came back changed"


def start_server():
    settings = {"ADMIN_EMAIL": "admin@example.com", "ADMIN_PASSWORD": PASSWORD}
    return subprocess.Popen([os.environ["PROGRAM"]], env=os.environ | settings)


def wait_until_up():
    for _ in range(600):
        try:
            if request("GET", "/healthz")[0].status == 200:
                return
        except ConnectionError:
            pass
        time.sleep(0.1)
    raise SystemExit("the server didn't start")


def main():
    server = start_server()
    try:
        wait_until_up()
        call(sign_in("admin@example.com"), "samples/load", password=PASSWORD)
        contractor = sign_in("dunmore@wrenfield.example")
        number = call(contractor, "worklist/mine")[0]["number"]
        entry_count = len(call(contractor, "records/show", number=number)["entry_days"])

        largest = b"%PDF-1.7" + os.urandom(LIMIT - 8)
        reply, body = submit(contractor, number, "V-1", largest)
        assert reply.status == 200, (reply.status, body)
        reply, body = submit(contractor, number, "V-2", largest + b"!")
        assert reply.status == 400 and b"That file is too large." in body, (reply.status, body)

        server.kill()
        server.wait()
        server = start_server()
        wait_until_up()
        assert len(call(contractor, "records/show", number=number)["entry_days"]) == entry_count + 1
        address = f"/drawings/{number}/{entry_count + 1}"
        _, saved = request("GET", address, None, {"cookie": contractor})
        assert saved == largest, "the drawing came back changed"
        try_largest_set(contractor, number, largest)
    finally:
        server.kill()
        server.wait()


main()
