#!/usr/bin/env python3
# Runs the built server with a full office and a long line, through a kill and a shutdown, and then
# with little memory.
# The test runner sets PROGRAM and PORT, and starts this in an empty folder.
import itertools
import os
import socket
import subprocess
import time
from concurrent.futures import ThreadPoolExecutor

PORT = int(os.environ["PORT"])
CLUSTERS = 1000
CLUSTER_SIZE = 1000
HANDHELDS = [f"e{number}" for number in range(500)]
STREET = "x" * 200
SMALL_MEMORY = {"STET_MEMORY": "96M"}


def token(name):
    return f"{name}-0123456789abcdef"


# IDs are padded to the longest that's allowed.
def cluster_id(cluster):
    return f"{cluster:064}"


def address_id(cluster, index):
    return f"{cluster * CLUSTER_SIZE + index:064}"


def check(actual, expected):
    if actual != expected:
        raise SystemExit(f"expected {expected!r:.300}, but got {actual!r:.300}")


class Client:
    def __init__(self, name):
        self.socket = socket.create_connection(("127.0.0.1", PORT), timeout=120)
        self.replies = self.socket.makefile()
        check(self.ask(f"HELLO {token(name)}").split()[::2], ["OK", name])

    def send(self, *lines):
        self.socket.sendall("".join(f"{line}\n" for line in lines).encode())

    def line(self):
        return self.replies.readline().rstrip("\n")

    def ask(self, *lines):
        self.send(*lines)
        return self.line()

    def listing(self):
        _, count, *details = self.line().split()
        return details, [self.line() for _ in range(int(count))]

    def ask_listing(self, request):
        self.send(request)
        return self.listing()


def start(folder="data", settings={}):
    global server
    server = subprocess.Popen(
        [os.environ["PROGRAM"], "--listen", f"127.0.0.1:{PORT}", "--data", folder],
        env={
            **os.environ,
            **settings,
            "SUPERVISORS": f"sue:{token('sue')}",
            "ENUMERATORS": ",".join(f"{name}:{token(name)}" for name in HANDHELDS),
        },
        stdout=subprocess.PIPE,
        stderr=open("log", "w"),
        text=True,
    )
    check(server.stdout.readline(), f"listening on 127.0.0.1:{PORT}\n")
    return Client("sue")


def stop():
    server.terminate()
    check(server.wait(60), 0)

    # Without a last snapshot, no other build would start on this data.
    check([line for line in open("log") if "couldn't save" in line], [])


def line_up(supervisor):
    handhelds = []
    for name in HANDHELDS:
        handhelds.append(Client(name))
        handhelds[-1].send("NEXT")
        deadline = time.monotonic() + 30
        while len(supervisor.ask_listing("WAITING")[1]) < len(handhelds):
            if time.monotonic() > deadline:
                raise SystemExit(f"{name} never joined the line")

    check([waiter.split()[0] for waiter in supervisor.ask_listing("WAITING")[1]], HANDHELDS)
    return handhelds


def try_load(supervisor, cluster, size):
    addresses = [f"{address_id(cluster, index)} {STREET}" for index in range(size)]
    return supervisor.ask(f"LOAD {cluster_id(cluster)} {size}", *addresses)


def load(supervisor, cluster):
    check(try_load(supervisor, cluster, CLUSTER_SIZE), "OK")


# Loads the clusters on many connections, so that they share syncs, and returns those that fitted.
def load_together(clusters, size):
    def load_until_refused(share):
        supervisor = Client("sue")
        for count, cluster in enumerate(share):
            try:
                reply = try_load(supervisor, cluster, size)
            except ConnectionError:  # Near the limit, a large request may be ended with no reply.
                return share[:count]

            if reply != "OK":
                check(reply, "ERR unavailable")
                return share[:count]

        return share

    with ThreadPoolExecutor(20) as pool:
        shares = pool.map(load_until_refused, [clusters[first::20] for first in range(20)])
        return [cluster for share in shares for cluster in share]


def work_first_cluster(handheld):
    for index in range(CLUSTER_SIZE):
        report = f"REPORT {address_id(0, index)} no_answer 2030-05-01 evening"
        check(handheld.ask(report), "OK unresolved morning,afternoon")

    check(handheld.ask(f"RETURN {cluster_id(0)}"), "OK queued")


def check_recovered(supervisor):
    check(
        supervisor.ask_listing(f"HISTORY {address_id(0, CLUSTER_SIZE - 1)}"),
        (["unresolved", "morning,afternoon"], ["no_answer 2030-05-01 evening e0"]),
    )
    for cluster, place in [(0, ["queued"]), (1, ["open", "e1"]), (CLUSTERS - 1, ["queued"])]:
        details, addresses = supervisor.ask_listing(f"CLUSTER {cluster_id(cluster)}")
        check((details, len(addresses)), (place, CLUSTER_SIZE))


def check_queued(supervisor, clusters, size):
    for cluster in clusters:
        details, addresses = supervisor.ask_listing(f"CLUSTER {cluster_id(cluster)}")
        check((details, len(addresses)), (["queued"], size))


def run_full_office():
    supervisor = start()
    handhelds = line_up(supervisor)
    for cluster, handheld in enumerate(handhelds):
        load(supervisor, cluster)
        details, visits = handheld.listing()
        check((details, len(visits)), ([cluster_id(cluster)], CLUSTER_SIZE))

    for cluster in range(len(handhelds), CLUSTERS):
        load(supervisor, cluster)

    check(supervisor.ask("LOAD extra 1", "extra 1 Elm St"), "ERR office_full")
    work_first_cluster(handhelds[0])

    server.kill()
    server.wait()
    check_recovered(start())

    stop()
    check_recovered(start())
    stop()


# This has more memory for each address than README.md asks for.
def run_small_clusters():
    start("small", SMALL_MEMORY)
    loaded = load_together(range(25_000), 1)
    check(len(loaded), 25_000)
    stop()
    check_queued(start("small", SMALL_MEMORY), loaded, 1)
    stop()


# At every size, up to the one at which memory refuses a load, the office can be saved and read back.
def run_until_memory_is_full(cluster_size):
    folder = f"growing-{cluster_size}"
    step = 10_000 // cluster_size
    loaded = []
    start(folder, SMALL_MEMORY)
    for first in itertools.count(0, step):
        added = load_together(range(first, first + step), cluster_size)
        loaded += added
        stop()
        supervisor = start(folder, SMALL_MEMORY)
        if len(added) < step:
            break

    check(len(loaded) * cluster_size >= 1_000_000 // 32, True)  # 96 MB is a 32nd of 3 GB.
    check_queued(supervisor, loaded, cluster_size)
    stop()


server = None
try:
    run_full_office()
    run_small_clusters()
    for size in [1, 10, CLUSTER_SIZE]:
        run_until_memory_is_full(size)
except BaseException:
    print(open("log").read()[-2000:])
    raise
finally:
    if server:
        server.kill()
        server.wait()
