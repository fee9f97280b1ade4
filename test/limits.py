#!/usr/bin/env python3
# Runs the built server at the limits in README.md that depend on the operating system.
from harness import (
    Client, check, cluster_id, line_up, roster, run, start, stop, try_load, wait_for_line,
)

MAX_BACKLOG = 32_768
MAX_ROSTER = 131_059
REPORT = b"REPORT a1 no_answer 2030-05-01 morning\n"


def wait_with_backlog(supervisor, name, backlog):
    [handheld] = line_up(supervisor, [name])
    handheld.socket.sendall(backlog)
    return handheld


def check_backlogs():
    supervisor = start()
    reports = REPORT * 5200  # This is 200 KB.

    # Within the limit, a handheld that hangs up leaves the line.
    handheld = wait_with_backlog(supervisor, "e0", reports[:MAX_BACKLOG])
    handheld.replies.close()
    handheld.socket.close()
    wait_for_line(supervisor, 0)

    # Beyond it, one that stays keeps its place, and loses no request.
    handheld = wait_with_backlog(supervisor, "e1", reports)
    check(supervisor.ask("LOAD ash 1", "a1 1 Ash St"), "OK")
    check(handheld.listing()[0], ["ash"])
    for _ in range(reports.count(REPORT)):
        check(handheld.line(), "OK unresolved afternoon,evening")

    check(supervisor.ask_listing("OPEN"), ([], ["e1 ash"]))
    stop()


# Each enumerator in the longest roster takes a cluster.
def check_roster():
    # These have 10 characters, and their tokens 27. The last one takes up the bytes that are left.
    names = [f"e{number:09}" for number in reversed(range(3360))]
    names[-1] += "-last-name"
    check(len(roster(names)), MAX_ROSTER)

    supervisor = start("roster", {"ENUMERATORS": roster(names)})
    for cluster, name in enumerate(names):
        check(try_load(supervisor, cluster, 1), "OK")
        check(Client(name).ask_listing("NEXT")[0], [cluster_id(cluster)])

    rows = sorted(f"{name} {cluster_id(cluster)}" for cluster, name in enumerate(names))
    check(supervisor.ask_listing("OPEN"), ([], rows))
    stop()


def main():
    check_backlogs()
    check_roster()


run(main)
