#!/usr/bin/env python3
# Runs the built server in the late morning, with a long line and a long queue that doesn't fit it.
import time

from harness import (
    HANDHELDS, STREET, Client, address_id, check, cluster_id, kill, line_up, run,
    server_cpu_seconds, start, stop, try_load, wait_for_line,
)

TRIED_CLUSTERS = 100_000
WAITERS = HANDHELDS[:200]


# Queues clusters that were tried in the morning. Each round's requests go out together, so that
# they share syncs.
def queue_tried_clusters():
    supervisors = [Client("sue") for _ in WAITERS]
    handhelds = [Client(name) for name in WAITERS]
    for first in range(0, TRIED_CLUSTERS, len(WAITERS)):
        for cluster, supervisor in enumerate(supervisors, first):
            supervisor.send(f"LOAD {cluster_id(cluster)} 1", f"{address_id(cluster, 0)} {STREET}")

        for supervisor in supervisors:
            check(supervisor.line(), "OK")

        for handheld in handhelds:
            handheld.send("NEXT morning 0")

        for handheld in handhelds:
            [cluster], [visit] = handheld.listing()
            report = f"REPORT {visit.split()[0]} no_answer 2030-05-01 morning"
            handheld.send(report, f"RETURN {cluster}")

        for handheld in handhelds:
            check(handheld.line(), "OK unresolved afternoon,evening")
            check(handheld.line(), "OK queued")


# Has each waiter get a new cluster, finish it and wait again, five times over. Returns the server's
# CPU time for that, since the other scripts share the disk and would upset the time on the clock.
def time_rounds(supervisor, first_cluster):
    handhelds = line_up(supervisor, WAITERS, "NEXT morning 3600")
    began = server_cpu_seconds()
    for cluster, handheld in enumerate(handhelds * 5, first_cluster):
        check(try_load(supervisor, cluster, 1), "OK")
        check(handheld.listing()[0], [cluster_id(cluster)])
        report = f"REPORT {address_id(cluster, 0)} vacant 2030-05-01 morning"
        check(handheld.ask(report), "OK resolved")
        check(handheld.ask(f"RETURN {cluster_id(cluster)}"), "OK closed")
        handheld.send("NEXT morning")
        wait_for_line(supervisor, len(handhelds))

    return server_cpu_seconds() - began


def check_due(supervisor, count):
    expected = ["morning 0 0", f"afternoon {count} {count}", f"evening {count} {count}"]
    check(supervisor.ask_listing("DUE"), ([], expected))


def check_limit(handheld):
    began = time.monotonic()
    check(handheld.ask("NEXT morning 1"), "ERR no_work")
    check(time.monotonic() - began >= 1, True)


def main():
    with_no_queue = time_rounds(start("empty"), 0)
    stop()

    start()
    queue_tried_clusters()
    stop()  # so that no snapshot is due while it's timed
    supervisor = start()
    check_due(supervisor, TRIED_CLUSTERS)
    with_long_queue = time_rounds(supervisor, TRIED_CLUSTERS)
    print(f"CPU time: {with_no_queue:.2f} s with no queue, and {with_long_queue:.2f} s with it")

    # This allows for a noisy machine, but not for a walk along the queue at each step.
    check(with_long_queue < 3 * with_no_queue + 0.5, True)

    newcomer = Client(HANDHELDS[-1])
    check_limit(newcomer)
    [cluster], _ = newcomer.ask_listing("NEXT evening 0")

    kill()
    supervisor = start()
    check(supervisor.ask_listing(f"CLUSTER {cluster}")[0], ["open", HANDHELDS[-1]])
    check_due(supervisor, TRIED_CLUSTERS - 1)
    stop()


run(main)
