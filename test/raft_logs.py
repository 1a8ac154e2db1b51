"""Writes the logs of a long Raft run, for the scripts beside this file."""
import os


def events(nodes, terms, heartbeats):
    """A leader only steps down when it hears of a later term. So every term has a moment with two
    leaders, which --same has to rule out."""
    for node in nodes:
        yield node, "@start role=follower term=0"
    for term in range(1, terms + 1):
        leader = nodes[term % len(nodes)]
        yield leader, f"@set role=leader term={term}"
        for beat in range(heartbeats):
            yield leader, f"@send {term}.{beat}"
            for node in nodes:
                if node != leader:
                    yield node, f"@recv {term}.{beat} from {leader}"
                    if beat == 0:
                        yield node, f"@set role=follower term={term}"

    # The next node takes over without a new term, which gives a witness at the very end.
    yield nodes[(terms + 1) % len(nodes)], "@set role=leader"


def write(nodes, terms, heartbeats):
    """Makes the folder logs, in which only the very last term has two leaders."""
    os.mkdir("logs")
    logs = {node: open(f"logs/{node}.log", "w") for node in nodes}
    for node, event in events(nodes, terms, heartbeats):
        logs[node].write(f"2027-01-08T10:00:00.000Z {event}\n")
    for log in logs.values():
        log.close()
