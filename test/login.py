#!/usr/bin/env python3
"""Logs in to a relay through real TLS, and checks that the password goes nowhere else."""
import base64
import os
import shutil
import socketserver
import ssl
import subprocess
import sys
import threading

PASSWORD = "p@ss:word"
LOGIN = b"AUTH PLAIN " + base64.b64encode(f"\0me@ship.test\0{PASSWORD}".encode()) + b"\r\n"
heard = []  # each command, and whether it was encrypted

if not shutil.which("openssl"):
    with open(os.environ["SKIP_FILE"], "w") as file:
        file.write("openssl is needed to make a certificate")
    sys.exit()

for arguments in [
    "-subj /CN=authority -keyout authority.key -out authority.pem",
    "-subj /CN=localhost -keyout relay.key -out relay.pem -CA authority.pem -CAkey authority.key"
    " -addext subjectAltName=DNS:localhost -addext basicConstraints=CA:FALSE",
]:
    command = f"openssl req -x509 -newkey rsa:2048 -nodes -days 2 {arguments}"
    subprocess.run(command.split(), check=True, capture_output=True)

tls = ssl.SSLContext(ssl.PROTOCOL_TLS_SERVER)
tls.load_cert_chain("relay.pem", "relay.key")


class Relay(socketserver.BaseRequestHandler):
    def handle(self):
        self.request.sendall(b"220 relay\r\n")
        if self.converse(self.request, is_encrypted=False):
            try:
                encrypted = tls.wrap_socket(self.request, server_side=True)
            except OSError:
                return  # The tool didn't trust the certificate.
            with encrypted:
                self.converse(encrypted, is_encrypted=True)

    def converse(self, connection, is_encrypted):
        """Returns true if the tool asks for TLS."""
        lines = connection.makefile("rb")
        for line in lines:
            heard.append((line, is_encrypted))
            reply = b"250 ok"
            if line[:4] in self.server.refusals:
                reply = self.server.refusals[line[:4]].encode()
            elif line.startswith(b"EHLO"):
                offer = b"250-STARTTLS\r\n" if self.server.has_tls and not is_encrypted else b""
                reply = b"250-relay\r\n" + offer + b"250 AUTH PLAIN"
            elif line.startswith(b"STARTTLS"):
                connection.sendall(b"220 go on\r\n")
                return True
            elif line.startswith(b"AUTH"):
                reply = b"235 welcome" if line == LOGIN else b"535 wrong password"
            elif line.startswith(b"DATA"):
                connection.sendall(b"354 go on\r\n")
                while lines.readline() not in (b".\r\n", b""):
                    pass
            elif line.startswith(b"QUIT"):
                return False
            connection.sendall(reply + b"\r\n")


def send(password=PASSWORD, host="localhost", is_trusted=True, has_tls=True, refusals={},
         blames_login=False):
    """Returns the exit code, and how many logins and mails the relay was given."""
    heard.clear()
    relay.has_tls = has_tls
    relay.refusals = refusals
    settings = {
        "SMTP": f"localhost:{relay.server_address[1]}",
        "SMTP_LOGIN": f"me@ship.test:{password}@{host}",
        **({"SSL_CERT_FILE": os.path.abspath("authority.pem")} if is_trusted else {}),
    }
    result = subprocess.run(
        [os.environ["PROGRAM"], *"send cruise --cruise AT42 --from chief@ship.test".split()],
        env={**os.environ, **settings},
        capture_output=True,
        text=True,
        timeout=60,
    )
    assert password not in result.stdout + result.stderr
    assert ("the relay refused the login" in result.stderr) == blames_login, result.stderr
    if blames_login:
        assert "check SMTP_LOGIN" in result.stderr and "right now" not in result.stderr
    assert all(is_encrypted or line.startswith((b"EHLO", b"STARTTLS", b"QUIT"))
               for line, is_encrypted in heard)
    assert os.path.exists("cruise/mailed.json") == (result.returncode == 0)
    verbs = [line[:4] for line, _ in heard]
    return result.returncode, verbs.count(b"AUTH"), verbs.count(b"DATA")


os.mkdir("cruise")
for name, text in {
    "analyses": "analysis,destructive\nDIC,yes\n",
    "labs": "lab,email,capacity,analyses\nKiel,k@kiel.test,1,DIC\n",
    "bottles": "sample,station,bottle,depth_m,bottle_ml,container\n1010,7,1,5,90,vial\n",
    "requests": "investigator,sample,analysis,volume_ml\nAnn,1010,DIC,5\n",
}.items():
    with open(f"cruise/{name}.csv", "w") as file:
        file.write(text)

with socketserver.TCPServer(("127.0.0.1", 0), Relay) as relay:
    threading.Thread(target=relay.serve_forever, daemon=True).start()
    assert send(has_tls=False) == (4, 0, 0)
    assert send(is_trusted=False) == (4, 0, 0)
    assert send(host="elsewhere.test") == (2, 0, 0)
    assert send(password="mistyped", blames_login=True) == (4, 1, 0)

    # The login is blamed just when it's what was refused, and for good. The relay's own words count
    # for nothing, and aren't shown, since they may have the password.
    for code in [421, 432, 454, 500, 501, 504, 530, 534, 535, 538, 550, 554]:
        reply = f"{code} {PASSWORD} (535 at sign_in)"
        assert send(refusals={b"AUTH": reply}, blames_login=code >= 500) == (4, 1, 0)
        assert send(refusals={b"EHLO": reply}) == (4, 0, 0)
        for verb in [b"MAIL", b"RCPT"]:
            assert send(refusals={verb: reply}) == (4, 1, 0)

    assert send() == (0, 1, 1)
    relay.shutdown()
