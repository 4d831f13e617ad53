#!/usr/bin/env python3
"""Plays whole games with the built program through pipes, and audits the numbers that it prints."""
import os
import random
import re
import subprocess
from collections import Counter

EXTRA = 7  # An ask is for this much more than was offered.
BID = 8  # Every bid is for this share.
MOST_PARTNERS = 5


def shares_in(line):
    return {name: int(share) for name, share in re.findall(r"([A-Z][a-z]+) (\d+)", line)}


def names_in(text):
    return {name.title() for name in re.findall(r"\w+", text)} - {"And"}


class Player:
    """Chooses the moves, from what's on the screen."""

    def __init__(self, seed):
        self.dice = random.Random(seed)  # So a game that fails can be played again.
        self.overpays = seed % 2 == 0  # In half of the games, so that sore partners forgive.
        self.shares, self.best_offer = {}, None

    def read(self, line):
        """Returns the line to type, or None if this one isn't a prompt."""
        if re.match(r"\w+ offers?: ", line):
            self.shares = shares_in(line)
        elif line.startswith("  keep") and self.best_offer is None:
            self.best_offer = self.offer_from(line)
        elif line.startswith("> Your turn"):
            reply, self.best_offer = self.best_offer or "crews", None
            return reply
        elif line.startswith("> Will you haul"):
            return self.answer(line)
        elif line.startswith("> You're left out"):
            return f"bid {BID}"
        return None

    def offer_from(self, listed_crew):
        keep, offer = listed_crew.removeprefix("  keep").strip().split(":")
        if self.overpays and int(keep) >= MOST_PARTNERS:
            return re.sub(r"\d+", lambda price: str(int(price[0]) + 1), offer)
        return offer

    def answer(self, prompt):
        """Picks any of the three answers, so that the games have soreness and haggling in them."""
        choice = self.dice.choice(["yes", "no", "ask"])
        if choice != "ask":
            return choice
        wanted = self.shares["You"] + EXTRA
        may_ask = "ask SHARE" in prompt and wanted <= sum(self.shares.values())
        return f"ask {wanted}" if may_ask else "yes"


def play(seed):
    """Plays one game to its end, and returns the lines that the program printed."""
    game = subprocess.Popen(
        [os.environ["PROGRAM"], "--seed", str(seed)],
        stdin=subprocess.PIPE, stdout=subprocess.PIPE, text=True,
    )
    player, lines = Player(seed), []
    for line in game.stdout:
        lines.append(line.rstrip("\n"))
        assert len(lines) < 10_000, (seed, "the game is going round in circles", lines[-5:])
        if reply := player.read(lines[-1]):
            print(reply, file=game.stdin, flush=True)

    assert game.wait() == 0, seed
    return lines


# Each audit reads the lines of a finished game. The first line names the seed.


def audit_offers(lines):
    """An offer has to add up to the reward, match its prompt, and be agreed if it pays the prices."""
    for previous, line in zip(lines, lines[1:]):
        if found := re.match(r"Reward: (\d+)|.* gone, (\d+) left", line):
            reward = int(found[1] or found[2])
        elif re.match(r"\w+ offers?: ", line):
            shares = shares_in(line)
            assert sum(shares.values()) == reward, (lines[0], line, reward)
        elif line.startswith("> Will you haul"):
            assert line.startswith(f"> Will you haul for {shares['You']}?"), (lines[0], line)

        # The player never offers less than the asking prices.
        if re.match(r".* refuses?\. ", line) or line.endswith("won't haul for scraps."):
            assert not previous.startswith("You offer"), (lines[0], "an asking price was refused")


def final_portions(lines):
    """Returns the last row of the closing table, by household, and what the birds took."""
    names = lines[lines.index("FINAL PORTIONS") + 1].split()
    portions = dict(zip(names, map(int, lines[-3].split()[1:])))
    pecked = portions.pop("Birds")
    return portions, pecked


def audit_portions(lines):
    """Each portion has to be the sum of that household's deals, and the birds must have the rest."""
    earned = Counter()
    for line in lines:
        if re.match(r"\w+ offers?: ", line):
            shares = shares_in(line)
        elif line.startswith("Agreed!"):
            earned.update(shares)

    portions, pecked = final_portions(lines)
    assert sum(portions.values()) + pecked == 800, (lines[0], portions, pecked)
    for name, portion in portions.items():
        assert portion == earned[name], (lines[0], name)


def audit_log(lines):
    """The closing log has to list just the offers that were settled or replaced in play, and their fates."""
    start, end = lines.index("THE LOG"), lines.index("FINAL PORTIONS")
    played, logged = [], []
    for line, following in zip(lines[:start], lines[1:]):
        if found := re.search(r" of 9: (.*)", line):
            place = found[1]
        elif re.match(r"\w+ offers?: ", line):
            offer = line.split(" (")[0]
        elif line.endswith("thinks again."):
            played.append((place, offer, f"you bid {BID}"))
        elif found := re.match(r"> Will you haul for (\d+)", line):
            asked = int(found[1]) + EXTRA
        elif re.match(r"\w+ (sighs|won't pay)", line) and " offers: " in following:
            played.append((place, offer, f"you asked {asked}"))
        elif line.startswith("Agreed!"):
            played.append((place, offer, set(), 0))
        elif found := re.match(r"(.*) refuses?\. .*: (\d+) morsels? gone", line):
            played.append((place, offer, names_in(found[1]), int(found[2])))

    for line in lines[start + 1:end - 1]:
        if not line.startswith(" "):
            place = line.split(" (")[0]
        elif line == "    -> hauled":
            logged.append((place, offer, set(), 0))
        elif found := re.match(r"    -> refused by (.*); birds took (\d+)", line):
            logged.append((place, offer, names_in(found[1]), int(found[2])))
        elif found := re.match(r"    -> withdrawn; (.*)", line):
            logged.append((place, offer, found[1]))
        else:
            offer = line.strip()

    assert logged == played, (lines[0], logged, played)


def audit_soreness(lines):
    """The tables, the prompts and the remarks have to follow from what was refused and paid."""
    sore, prices, due = set(), {}, []
    for line in lines[:lines.index("THE LOG")]:
        if due:
            assert line == due.pop(0), (lines[0], line)
            continue

        assert not line.endswith(("is sore at you.", "forgives you.")), (lines[0], line)
        if found := re.match(r"  (\w+) .*\dx +(\d+)", line):
            prices[found[1]] = int(found[2])
            assert line.endswith(" (sore)") == (found[1] in sore), (lines[0], line)
        elif found := re.match(r"(\w+) offers?: ", line):
            speaker, shares = found[1], shares_in(line)
            if speaker in sore and "You" in shares:
                due = [f"{speaker} can't do without you."]
            elif speaker in sore:
                due = [f"{speaker} is sore, and won't hear a bid."]
        elif line.startswith("> Will you haul"):
            is_all_yours = shares["You"] == sum(shares.values())
            assert line.endswith("Type yes or no.") == (speaker in sore or is_all_yours), (lines[0], line)
        elif re.match(r"(You|.* you) refuse\. ", line) and speaker not in sore:
            sore.add(speaker)
            due = [f"{speaker} is sore at you."]
        elif line.startswith("Agreed!") and speaker == "You":
            forgiving = sorted(name for name in sore if shares.get(name, 0) > prices[name])
            sore -= set(forgiving)
            due = [f"{name} forgives you." for name in forgiving]


def audit_verdict(lines):
    """The crumb has to get home, and the winners have to be those with the largest portion."""
    verdict = lines[-1]
    assert verdict.startswith("The crumb is home!"), (lines[0], verdict)
    portions, _ = final_portions(lines)
    most = max(portions.values())
    found = re.match(r"The crumb is home! (.*) wins? with (\d+) morsels", verdict)
    assert names_in(found[1]) == {name for name in portions if portions[name] == most}, verdict
    assert int(found[2]) == most, verdict


for seed in [*range(300), 2**64 - 1]:
    printed = play(seed)
    for audit in audit_verdict, audit_offers, audit_portions, audit_log, audit_soreness:
        audit(printed)
