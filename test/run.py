#!/usr/bin/env python3
# Runs the built server with a full office and a long line, through a kill and a shutdown.
from harness import (
    CLUSTER_SIZE, HANDHELDS, Client, address_id, check, cluster_id, kill, line_up, run, start, stop,
    try_load,
)

CLUSTERS = 1000


def load(supervisor, cluster):
    check(try_load(supervisor, cluster, CLUSTER_SIZE), "OK")


def work_first_cluster(handheld):
    for index in range(CLUSTER_SIZE):
        report = f"REPORT {address_id(0, index)} no_answer 2030-05-01 evening"
        check(handheld.ask(report), "OK unresolved morning,afternoon")

    check(handheld.ask(f"RETURN {cluster_id(0)}"), "OK queued")


# Recalls a cluster from each of three handhelds, and has the middle one finish its own late.
def finish_recalled_cluster(supervisor, handhelds):
    for cluster in [2, 3, 4]:
        check(supervisor.ask(f"RECALL {cluster_id(cluster)} e{cluster}"), "OK queued")

    for index in range(CLUSTER_SIZE):
        report = f"REPORT {address_id(3, index)} interviewed 2030-05-01 morning"
        check(handhelds[3].ask(report), "OK resolved")


def book_last_cluster(supervisor):
    for index in range(CLUSTER_SIZE):
        booking = f"BOOK {address_id(CLUSTERS - 1, index)} afternoon"
        check(supervisor.ask(booking), "OK unresolved afternoon")


def check_recovered(supervisor):
    # Repeats are accepted in a full office, and the checks below show that they change nothing.
    for cluster in [0, 1, 3, CLUSTERS - 1]:
        load(supervisor, cluster)
        check(try_load(supervisor, cluster, CLUSTER_SIZE - 1), "ERR cluster_exists")

    check(
        supervisor.ask_listing(f"HISTORY {address_id(0, CLUSTER_SIZE - 1)}"),
        (["unresolved", "morning,afternoon"], ["no_answer 2030-05-01 evening e0"]),
    )
    check(
        supervisor.ask_listing(f"HISTORY {address_id(CLUSTERS - 1, CLUSTER_SIZE - 1)}"),
        (["unresolved", "afternoon"], []),
    )
    # The last 500 were never handed out, two are still recalled, and one was tried in the evening.
    # The very last is booked for the afternoon.
    check(
        supervisor.ask_listing("DUE")[1],
        ["morning 502 502000", "afternoon 503 503000", "evening 501 501000"],
    )
    # The first five handhelds but e1 have returned their clusters, or had them recalled.
    holders = sorted(["e1"] + HANDHELDS[5:])
    check(
        supervisor.ask_listing("OPEN"),
        ([], [f"{name} {cluster_id(HANDHELDS.index(name))}" for name in holders]),
    )
    for cluster, place in [
        (0, ["queued"]), (1, ["open", "e1"]), (3, ["closed"]), (CLUSTERS - 1, ["queued"]),
    ]:
        details, addresses = supervisor.ask_listing(f"CLUSTER {cluster_id(cluster)}")
        check((details, len(addresses)), (place, CLUSTER_SIZE))


def main():
    supervisor = start()
    handhelds = line_up(supervisor, HANDHELDS)
    for cluster, handheld in enumerate(handhelds):
        load(supervisor, cluster)
        details, visits = handheld.listing()
        check((details, len(visits)), ([cluster_id(cluster)], CLUSTER_SIZE))

    for cluster in range(len(handhelds), CLUSTERS):
        load(supervisor, cluster)

    check(supervisor.ask("LOAD extra 1", "extra 1 Elm St"), "ERR office_full")
    work_first_cluster(handhelds[0])
    finish_recalled_cluster(supervisor, handhelds)
    book_last_cluster(supervisor)

    kill()
    check_recovered(start())
    check(Client("e2").ask(f"RETURN {cluster_id(2)}"), "OK recalled")

    stop()
    check_recovered(start())
    check(Client("e2").ask(f"RETURN {cluster_id(2)}"), "ERR not_held")
    check(Client("e4").ask(f"REPORT {address_id(4, 0)} vacant 2030-05-01 morning"), "OK resolved")
    stop()


run(main)
