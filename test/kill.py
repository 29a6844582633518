#!/usr/bin/env python3
"""Kills the built program again and again, and resumes from the first line that it hadn't answered.

The matches have to be those of a plain book that was never interrupted, and none may come twice.
"""
import heapq
import os
import random
import subprocess

COMMAND = [os.environ["PROGRAM"], "book"]
LINE_COUNT = 300_000


def make_requests(rng):
    requests, ids = [], []
    for _ in range(LINE_COUNT):
        if ids and rng.random() < 0.2:
            requests.append(("cancel", rng.choice(ids[-5000:])))
            continue
        ids.append(rng.getrandbits(62))
        side = rng.choice(["buy", "sell"])
        is_sweep = rng.random() < 0.0002
        eagerness = 30 if is_sweep else rng.randrange(-20, 3)
        price = 100 + (eagerness if side == "buy" else -eagerness)
        requests.append((side, ids[-1], price, 30_000 if is_sweep else rng.randrange(1, 10)))
    return requests


def plain_matches(requests):
    matches, waiting, queues = [], {}, {"buy": [], "sell": []}
    for arrival, (kind, offer, *terms) in enumerate(requests):
        if kind == "cancel":
            waiting[offer] = 0
            continue
        price, waiting[offer] = terms
        is_buy = kind == "buy"
        opposing = queues["sell" if is_buy else "buy"]
        while waiting[offer] and opposing:
            _, _, other, other_price = opposing[0]
            if other_price > price if is_buy else other_price < price:
                break
            quantity = min(waiting[offer], waiting[other])
            waiting[offer] -= quantity
            waiting[other] -= quantity
            if not waiting[other]:
                heapq.heappop(opposing)
            if quantity:
                buyer, seller = (offer, other) if is_buy else (other, offer)
                terms = f"buyer={buyer} seller={seller} price={other_price} quantity={quantity}"
                matches.append(f"match {len(matches) + 1} {terms}")
        if waiting[offer]:
            heapq.heappush(queues[kind], (-price if is_buy else price, arrival, offer, price))
    return matches


def run_until_killed(lines, seconds):
    """Returns the whole lines that a run printed, and whether it was killed."""
    with open("in", "w") as requests:
        requests.writelines(lines)
    with open("in") as requests, open("out", "w") as answers:
        process = subprocess.Popen(COMMAND + ["run"], stdin=requests, stdout=answers)
        try:
            process.wait(seconds)
        except subprocess.TimeoutExpired:
            process.kill()
        assert process.wait() in (0, -9), process.returncode
    with open("out") as answers:
        return answers.read().split("\n")[:-1], process.returncode != 0


def main():
    rng = random.Random(1)
    requests = make_requests(rng)
    lines = [" ".join(map(str, request)) + "\n" for request in requests]
    subprocess.run(COMMAND + ["create"], check=True)

    announced, answered, kills, patience = [], 0, 0, 0.02
    while answered < len(lines):
        output, was_killed = run_until_killed(lines[answered:], rng.uniform(0.2, 1) * patience)
        matches = [line for line in output if line.startswith("match ")]
        announced += matches
        answered += len(output) - len(matches)
        kills += was_killed

        # The wait follows the machine's speed, so that some kills come during recovery.
        patience *= 0.7 if output else 1.3

    history = subprocess.check_output(COMMAND + ["matches"], text=True).splitlines()
    assert history == plain_matches(requests), "the history isn't that of an unbroken run"
    assert len(set(announced)) == len(announced), "a match was announced twice"
    assert set(announced) <= set(history), "an announced match was lost"
    assert kills >= 5, f"only {kills} runs were killed"
    subprocess.run(COMMAND + ["check"], check=True)
    print(f"{kills} kills, {len(history)} matches, {len(announced)} of them announced")


main()
