#!/usr/bin/env python3
# Runs the built server with little memory, through shutdowns and restarts.
import itertools
from concurrent.futures import ThreadPoolExecutor

from harness import CLUSTER_SIZE, Client, check, cluster_id, run, start, stop, try_load

SMALL_MEMORY = {"STET_MEMORY": "96M"}


# Loads the clusters on many connections, so that they share syncs, and returns those that fitted.
def load_together(clusters, size):
    def load_until_refused(share):
        supervisor = Client("sue")
        for count, cluster in enumerate(share):
            try:
                reply = try_load(supervisor, cluster, size)
            except ConnectionError:  # Near the limit, a large request may be ended with no reply.
                return share[:count]

            if reply != "OK":
                check(reply, "ERR unavailable")
                return share[:count]

        return share

    with ThreadPoolExecutor(20) as pool:
        shares = pool.map(load_until_refused, [clusters[first::20] for first in range(20)])
        return [cluster for share in shares for cluster in share]


def check_queued(supervisor, clusters, size):
    for cluster in clusters:
        details, addresses = supervisor.ask_listing(f"CLUSTER {cluster_id(cluster)}")
        check((details, len(addresses)), (["queued"], size))


# This has more memory for each address than README.md asks for.
def run_small_clusters():
    start("small", SMALL_MEMORY)
    loaded = load_together(range(25_000), 1)
    check(len(loaded), 25_000)
    stop()
    check_queued(start("small", SMALL_MEMORY), loaded, 1)
    stop()


# At every size, up to the one at which memory refuses a load, the office can be saved and read back.
def run_until_memory_is_full(cluster_size):
    folder = f"growing-{cluster_size}"
    step = 10_000 // cluster_size
    loaded = []
    start(folder, SMALL_MEMORY)
    for first in itertools.count(0, step):
        added = load_together(range(first, first + step), cluster_size)
        loaded += added
        stop()
        supervisor = start(folder, SMALL_MEMORY)
        if len(added) < step:
            break

    check(len(loaded) * cluster_size >= 1_000_000 // 32, True)  # 96 MB is a 32nd of 3 GB.
    check_queued(supervisor, loaded, cluster_size)
    stop()


def main():
    run_small_clusters()
    for size in [1, 10, CLUSTER_SIZE]:
        run_until_memory_is_full(size)


run(main)
