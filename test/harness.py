# Starts the built server and talks to it, for the scripts in this folder. The test runner sets
# PROGRAM and PORT, and starts each script in an empty folder.
import os
import socket
import subprocess
import time

PORT = int(os.environ["PORT"])
CLUSTER_SIZE = 1000
HANDHELDS = [f"e{number}" for number in range(500)]
STREET = "x" * 200

server = None


def token(name):
    return f"{name}-0123456789abcdef"


def roster(names):
    return ",".join(f"{name}:{token(name)}" for name in names)


# IDs are padded to the longest that's allowed.
def cluster_id(cluster):
    return f"{cluster:064}"


def address_id(cluster, index):
    return f"{cluster * CLUSTER_SIZE + index:064}"


def check(actual, expected):
    if actual != expected:
        raise SystemExit(f"expected {expected!r:.300}, but got {actual!r:.300}")


class Client:
    def __init__(self, name):
        self.socket = socket.create_connection(("127.0.0.1", PORT), timeout=120)
        self.replies = self.socket.makefile()
        check(self.ask(f"HELLO {token(name)}").split()[::2], ["OK", name])

    def send(self, *lines):
        self.socket.sendall("".join(f"{line}\n" for line in lines).encode())

    def line(self):
        return self.replies.readline().rstrip("\n")

    def ask(self, *lines):
        self.send(*lines)
        return self.line()

    def listing(self):
        _, count, *details = self.line().split()
        return details, [self.line() for _ in range(int(count))]

    def ask_listing(self, request):
        self.send(request)
        return self.listing()


def start(folder="data", settings={}):
    global server
    server = subprocess.Popen(
        [os.environ["PROGRAM"], "--listen", f"127.0.0.1:{PORT}", "--data", folder],
        env={
            **os.environ,
            "SUPERVISORS": f"sue:{token('sue')}",
            "ENUMERATORS": roster(HANDHELDS),
            **settings,
        },
        stdout=subprocess.PIPE,
        stderr=open("log", "w"),
        text=True,
    )
    check(server.stdout.readline(), f"listening on 127.0.0.1:{PORT}\n")
    return Client("sue")


def stop():
    server.terminate()
    check(server.wait(60), 0)

    # Without a last snapshot, no other build would start on this data.
    check([line for line in open("log") if "couldn't save" in line], [])


def kill():
    if server:
        server.kill()
        server.wait()


def server_cpu_seconds():
    with open(f"/proc/{server.pid}/stat") as stat:
        user, system = stat.read().rpartition(")")[2].split()[11:13]

    return (int(user) + int(system)) / os.sysconf("SC_CLK_TCK")


def try_load(supervisor, cluster, size):
    addresses = [f"{address_id(cluster, index)} {STREET}" for index in range(size)]
    return supervisor.ask(f"LOAD {cluster_id(cluster)} {size}", *addresses)


# Waits until the line has exactly that many handhelds, and returns their names.
def wait_for_line(supervisor, length):
    deadline = time.monotonic() + 30
    while len(waiters := supervisor.ask_listing("WAITING")[1]) != length:
        if time.monotonic() > deadline:
            raise SystemExit(f"the line never had {length} handhelds")

    return [waiter.split()[0] for waiter in waiters]


# Has each handheld sign in and join an empty line, in order, and returns their connections.
def line_up(supervisor, names, request="NEXT"):
    handhelds = []
    for count, name in enumerate(names, 1):
        handhelds.append(Client(name))
        handhelds[-1].send(request)
        check(wait_for_line(supervisor, count), names[:count])

    return handhelds


# Runs a script's main, and shows the end of the server's log if it fails.
def run(main):
    try:
        main()
    except BaseException:
        print(open("log").read()[-2000:])
        raise
    finally:
        kill()
