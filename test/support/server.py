"""Runs the built server, with a mail relay of its own, and calls it as different people."""
import contextlib, email, http.client, json, os, pathlib, queue, re, socketserver, subprocess
import threading, zipfile

PORT = int(os.environ["PORT"])
PASSWORD = "a-long-password"
ADMIN = {"ADMIN_EMAIL": "admin@example.com", "ADMIN_PASSWORD": PASSWORD}
inbox = queue.Queue()


@contextlib.contextmanager
def server(settings):
    program = subprocess.Popen(
        [os.environ["PROGRAM"]], env={"PORT": str(PORT), **settings},
        stdout=subprocess.PIPE, stderr=subprocess.DEVNULL)
    try:
        assert program.stdout.readline().startswith(b"ready"), "the server didn't start"
        yield
    finally:
        program.terminate()
        program.wait()


def old_data(name):
    """Unpacks what an earlier release saved, and gives the settings that start the server on it."""
    os.umask(0o077)
    with zipfile.ZipFile(pathlib.Path(__file__).parent / f"{name}.zip") as saved:
        saved.extractall(name)
    return {**ADMIN, "DATA": name}


class Relay(socketserver.StreamRequestHandler):
    def handle(self):
        with contextlib.suppress(ConnectionResetError):  # The server may stop before it says QUIT.
            self.take_mail()

    def take_mail(self):
        self.wfile.write(b"220 relay\r\n")
        for command in self.rfile:
            if command.startswith(b"DATA"):
                self.wfile.write(b"354 go on\r\n")
                mail = email.message_from_bytes(b"".join(iter(self.rfile.readline, b".\r\n")))
                inbox.put(mail.get_payload(decode=True).decode())
            self.wfile.write(b"221 bye\r\n" if command.startswith(b"QUIT") else b"250 ok\r\n")


@contextlib.contextmanager
def mail_relay():
    """Gives the settings that send the server's mail to `inbox`."""
    with socketserver.TCPServer(("127.0.0.1", 0), Relay) as relay:
        threading.Thread(target=relay.serve_forever, daemon=True).start()
        yield {
            "SMTP": f"127.0.0.1:{relay.server_address[1]}",
            "MAIL_FROM": "app@example.com",
            "SITE_URL": "https://app.example",
        }


class Person:
    def __init__(self, name):
        self.name, self.address, self.cookies = name, f"{name.lower()}@example.com", []

    def send(self, export, /, **arguments):
        """Returns the reply's status and what it says."""
        with contextlib.closing(http.client.HTTPConnection("127.0.0.1", PORT, timeout=60)) as link:
            headers = {"content-type": "application/json", "cookie": "; ".join(self.cookies)}
            link.request("POST", f"/_calls/{export}", json.dumps(arguments), headers)
            reply = link.getresponse()
            body = reply.read()
        self.cookies += [value.split(";")[0] for value in reply.headers.get_all("set-cookie", [])]
        return reply.status, json.loads(body)

    def call(self, export, /, status=200, **arguments):
        answered, body = self.send(export, **arguments)
        assert answered == status, (self.name, export, answered, body)
        return body

    def sign_in(self):
        self.cookies = []
        self.call("account/sign_in", email=self.address, password=PASSWORD)
        return self

    def id_of(self, other):
        return next(it["id"] for it in self.call("people/list") if it["email"] == other.address)

    def own_orders(self, number):
        """What to send to cancel their orders for this ad."""
        return {"number": number, "orders": self.call("ads/sheet", number=number)["ad"]["own_orders"]}

    def campaign(self, title):
        """The sheet of their own campaign that has this title."""
        listed = self.call("campaigns/list", only_mine=True, with_finished=True)
        [found] = [it for it in listed if it["title"] == title]
        return self.call("campaigns/sheet", owner_id=found["owner_id"], id=found["id"])

    def change_campaign(self, title, change, **arguments):
        self.call(f"campaign_changes/{change}", seen=self.campaign(title)["edition"], **arguments)

    def swap(self, title, old, new, merging=0):
        """Returns how many ads they were told were swapped, or why it was refused."""
        seen = self.campaign(title)["edition"]
        assert self.call("swaps/merging_ads", campaign_id=seen["id"], old_id=old, new_id=new) == merging
        status, body = self.send("swaps/swap", seen=seen, old_id=old, new_id=new, merging=merging)
        assert status in (200, 400), (status, body)
        return body if status == 200 else body["message"]

    def cancel_campaign(self, title):
        """Returns how many open ads they were told would leave."""
        leaving = self.call("campaign_changes/leaving_ads", id=self.campaign(title)["edition"]["id"])
        self.change_campaign(title, "cancel", leaving=leaving)
        return leaving

    def set_aside(self, leaver):
        """Disables them first. Returns how many open ads the admin was told would leave."""
        self.call("people/set_disabled", id=self.id_of(leaver), is_disabled=True)
        departure = self.call("people/departure", id=self.id_of(leaver))
        self.call("people/set_aside", seen=departure)
        return departure["leaving_ads"]

    def invite(self, name, role, shown_as=None):
        guest = Person(name)
        self.call("people/invite", name=shown_as or name, email=guest.address, role=role)
        code = re.search(r"#(\S+)", inbox.get(timeout=60))[1]
        guest.call("reset/set_password", code=code, password=PASSWORD)
        return guest.sign_in()
