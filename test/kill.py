#!/usr/bin/env python3
"""Kills the built program again and again, and follows README.md's steps after each kill.

The caller has to see the matches of a plain book that was never interrupted, in order and once each.
At the end, every offer that still waits has to be in the place that it has in the plain book,
and every owner has to have the same waiting offers and trades.
"""
import heapq
import itertools
import os
import random
import subprocess

COMMAND = [os.environ["PROGRAM"], "book"]
LINE_COUNT = 300_000
OWNER_COUNT = 50


def price_for(side, eagerness):
    return 100 + (eagerness if side == "buy" else -eagerness)


def make_requests(rng):
    requests, ids, side_of = [], [], {}
    for _ in range(LINE_COUNT):
        if rng.random() < 0.001:
            requests.append(("withdraw", rng.randrange(OWNER_COUNT)))
            continue
        if ids and rng.random() < 0.2:
            requests.append(("cancel", rng.choice(ids[-5000:])))
            continue
        if ids and rng.random() < 0.1:
            # Now and then the newest offer moves twice in a row, which a resend mustn't do again.
            # That's kept rare, since it ends a commit, and there's a kill for every few commits.
            moved = [ids[-1]] * 2 if rng.random() < 0.003 else [rng.choice(ids[-20_000:-2000] or ids)]
            for offer in moved:
                requests.append(("reprice", offer, price_for(side_of[offer], rng.randrange(-20, 6))))
            continue
        ids.append(rng.getrandbits(62))
        side = side_of[ids[-1]] = rng.choice(["buy", "sell"])
        is_sweep = rng.random() < 0.0002
        price = price_for(side, 30 if is_sweep else rng.randrange(-20, 3))
        quantity = 30_000 if is_sweep else rng.randrange(1, 10)
        owner = [rng.randrange(OWNER_COUNT)] if rng.random() < 0.5 else []
        requests.append((side, ids[-1], price, quantity, *owner))
    return requests


class PlainBook:
    def __init__(self):
        self.matches, self.waiting, self.queues = [], {}, {"buy": [], "sell": []}
        self.owner_of, self.terms_of = {}, {}
        # A repriced offer leaves its old entry in a queue. Only that of its latest arrival counts.
        self.arrivals, self.arrival_of = itertools.count(), {}
        self.offers_of = [[] for _ in range(OWNER_COUNT)]
        self.trades_of = [[] for _ in range(OWNER_COUNT)]

    def cancel(self, offer):
        if offer in self.waiting:
            self.waiting[offer] = 0

    def withdraw(self, owner):
        for offer in self.offers_of[owner]:
            self.cancel(offer)

    def place(self, side, offer, price, offered, owner=None):
        if owner is not None:
            self.owner_of[offer] = owner
            self.offers_of[owner].append(offer)
        self.waiting[offer] = offered
        self.arrive(side, offer, price)

    def reprice(self, offer, price):
        side, old_price = self.terms_of[offer]
        if self.waiting[offer] and price != old_price:
            self.arrive(side, offer, price)

    def arrive(self, side, offer, price):
        waiting, is_buy, owner = self.waiting, side == "buy", self.owner_of.get(offer)
        self.terms_of[offer] = side, price
        arrival = self.arrival_of[offer] = next(self.arrivals)
        opposing = self.queues["sell" if is_buy else "buy"]
        while waiting[offer] and opposing:
            _, other_arrival, other, other_price = opposing[0]
            if other_arrival != self.arrival_of[other]:
                heapq.heappop(opposing)
                continue
            if other_price > price if is_buy else other_price < price:
                break
            if waiting[other] and owner is not None and self.owner_of.get(other) == owner:
                waiting[offer] = 0
                break
            quantity = min(waiting[offer], waiting[other])
            waiting[offer] -= quantity
            waiting[other] -= quantity
            if not waiting[other]:
                heapq.heappop(opposing)
            if quantity:
                buyer, seller = (offer, other) if is_buy else (other, offer)
                terms = f"buyer={buyer} seller={seller} price={other_price} quantity={quantity}"
                self.matches.append(f"match {len(self.matches) + 1} {terms}")
                self.add_trade("buy", buyer, seller, other_price, quantity)
                self.add_trade("sell", seller, buyer, other_price, quantity)
        if waiting[offer]:
            heapq.heappush(self.queues[side], (-price if is_buy else price, arrival, offer, price))

    def add_trade(self, side, offer, other, price, quantity):
        if offer in self.owner_of:
            line = f"trade {len(self.matches)} {side} offer={offer} price={price} quantity={quantity}"
            partner = f" with={self.owner_of[other]}" if other in self.owner_of else ""
            self.trades_of[self.owner_of[offer]].append(line + partner)

    def total_waiting(self, side):
        return sum(left for offer, left in self.waiting.items() if self.terms_of[offer][0] == side)


class Caller:
    """Runs the program, and keeps all that it's told."""

    def __init__(self):
        self.matches, self.answers, self.kills = [], [], 0

    def run(self, *arguments, lines=(), seconds=None):
        """Returns whether the command ended before it had to be killed."""
        with open("in", "w") as requests:
            requests.writelines(lines)
        with open("in") as requests, open("out", "w") as output:
            command = COMMAND + [str(argument) for argument in arguments]
            process = subprocess.Popen(command, stdin=requests, stdout=output)
            try:
                process.wait(seconds)
            except subprocess.TimeoutExpired:
                process.kill()
            process.wait()
        with open("out") as output:
            whole_lines = output.read().split("\n")[:-1]
        answered = 0
        for line in whole_lines:
            if line.startswith("match "):
                self.matches.append(line)
            elif not (line.startswith("canceled ") and lines[answered].startswith("withdraw ")):
                self.answers.append(line)
                answered += 1

        if process.returncode == -9:
            self.kills += 1
            return False
        assert process.returncode == 0, process.returncode
        return True

    def send_through_kills(self, lines, rng):
        # The waits follow the machine's speed, so that kills come during both runs and recoveries.
        run_patience = recovery_patience = 0.02
        while (answered := len(self.answers)) < len(lines):
            has_ended = self.run(
                "run", lines=lines[answered:], seconds=rng.uniform(0.2, 1) * run_patience
            )
            run_patience *= 0.7 if len(self.answers) > answered else 1.3
            while not has_ended:
                last_seen = self.matches[-1].split()[1] if self.matches else 0
                has_ended = self.run(
                    "matches", last_seen, seconds=rng.uniform(0.2, 1) * recovery_patience
                )
                recovery_patience *= 0.7 if has_ended else 1.3


def lines_of(*arguments):
    return subprocess.check_output(COMMAND + list(map(str, arguments)), text=True).splitlines()


def main():
    rng = random.Random(1)
    requests = make_requests(rng)
    plain, caller = PlainBook(), Caller()
    for kind, *operands in requests:
        if kind == "cancel":
            plain.cancel(*operands)
        elif kind == "withdraw":
            plain.withdraw(*operands)
        elif kind == "reprice":
            plain.reprice(*operands)
        else:
            plain.place(kind, *operands)

    caller.run("create")
    caller.send_through_kills([" ".join(map(str, request)) + "\n" for request in requests], rng)
    assert caller.kills >= 5, f"only {caller.kills} runs were killed"
    assert caller.matches == plain.matches, "the caller didn't see each match once, in order"
    answered_ids = [int(answer.split()[1].removeprefix("owner=")) for answer in caller.answers]
    assert answered_ids == [request[1] for request in requests], "an answer is missing or repeated"
    subprocess.run(COMMAND + ["check"], check=True)
    for owner in range(OWNER_COUNT):
        waiting = [int(line.split()[1]) for line in lines_of("waiting", owner)]
        expected = sorted(offer for offer in plain.offers_of[owner] if plain.waiting[offer])
        assert waiting == expected, f"owner {owner} has the wrong offers waiting"
        assert lines_of("trades", owner) == plain.trades_of[owner], f"owner {owner}'s trades differ"

    # An offer that takes a whole side lists the offers there in order, with what each had left.
    for side, opposite, offer, price in [("buy", "sell", 1, 1000), ("sell", "buy", 2, 0)]:
        quantity = plain.total_waiting(opposite)
        assert quantity > 1000, f"too little waits to {opposite}"
        plain.place(side, offer, price, quantity)
        caller.run(side, offer, price, quantity)
        assert caller.matches == plain.matches, f"an offer to {opposite} lost its place"

    history = lines_of("matches")
    assert history == plain.matches, "the history isn't that of an unbroken run"
    assert subprocess.check_output(COMMAND + ["levels"]) == b"", "something else was waiting"
    print(f"{caller.kills} kills, {len(history)} matches")


main()
