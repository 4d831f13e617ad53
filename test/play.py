#!/usr/bin/env python3
"""Plays whole games with the built program through pipes, and audits the numbers that it prints."""
import os
import re
import subprocess

EXTRA = 7  # An ask is for this much more than was offered.


def shares_in(line):
    return {name: int(share) for name, share in re.findall(r"([A-Z][a-z]+) (\d+)", line)}


def names_in(text):
    return {name.title() for name in re.findall(r"\w+", text)} - {"And"}


def audit_log(lines):
    """The closing log has to list just the offers that were settled or replaced in play, and their fates."""
    start, end = lines.index("THE LOG"), lines.index("FINAL PORTIONS")
    played, logged = [], []
    for line, following in zip(lines[:start], lines[1:]):
        if found := re.search(r" of 9: (.*)", line):
            place = found[1]
        elif re.match(r"\w+ offers?: ", line):
            offer = line.split(" (")[0]
        elif line.endswith("thinks again."):
            played.append((place, offer, "you bid 8"))
        elif found := re.match(r"> Will you haul for (\d+)", line):
            asked = int(found[1]) + EXTRA
        elif re.match(r"\w+ (sighs|won't pay)", line) and " offers: " in following:
            played.append((place, offer, f"you asked {asked}"))
        elif line.startswith("Agreed!"):
            played.append((place, offer, set(), 0))
        elif found := re.match(r"(.*) refuses?\. .*: (\d+) morsels? gone", line):
            played.append((place, offer, names_in(found[1]), int(found[2])))

    for line in lines[start + 1:end - 1]:
        if not line.startswith(" "):
            place = line.split(" (")[0]
        elif line == "    -> hauled":
            logged.append((place, offer, set(), 0))
        elif found := re.match(r"    -> refused by (.*); birds took (\d+)", line):
            logged.append((place, offer, names_in(found[1]), int(found[2])))
        elif found := re.match(r"    -> withdrawn; (.*)", line):
            logged.append((place, offer, found[1]))
        else:
            offer = line.strip()

    assert logged == played, (lines[0], logged, played)


def audit_soreness(lines):
    """The tables, the prompts and the remarks have to follow from what was refused and paid."""
    sore, prices, due = set(), {}, []
    for line in lines[:lines.index("THE LOG")]:
        if due:
            assert line == due.pop(0), (lines[0], line)
            continue

        assert not line.endswith(("is sore at you.", "forgives you.")), (lines[0], line)
        if found := re.match(r"  (\w+) .*\dx +(\d+)", line):
            prices[found[1]] = int(found[2])
            assert line.endswith(" (sore)") == (found[1] in sore), (lines[0], line)
        elif found := re.match(r"(\w+) offers?: ", line):
            speaker, shares = found[1], shares_in(line)
            if speaker in sore and "You" in shares:
                due = [f"{speaker} can't do without you."]
            elif speaker in sore:
                due = [f"{speaker} is sore, and won't hear a bid."]
        elif line.startswith("> Will you haul"):
            is_all_yours = shares["You"] == sum(shares.values())
            assert line.endswith("Type yes or no.") == (speaker in sore or is_all_yours), (lines[0], line)
        elif re.match(r"(You|.* you) refuse\. ", line) and speaker not in sore:
            sore.add(speaker)
            due = [f"{speaker} is sore at you."]
        elif line.startswith("Agreed!") and speaker == "You":
            forgiving = sorted(name for name in sore if shares.get(name, 0) > prices[name])
            sore -= set(forgiving)
            due = [f"{name} forgives you." for name in forgiving]


def audit_verdict(verdict, portions):
    most = max(portions.values())
    found = re.match(r"The crumb is home! (.*) wins? with (\d+) morsels", verdict)
    assert names_in(found[1]) == {name for name in portions if portions[name] == most}, verdict
    assert int(found[2]) == most, verdict


def play(seed):
    game = subprocess.Popen(
        [os.environ["PROGRAM"], "--seed", str(seed)],
        stdin=subprocess.PIPE, stdout=subprocess.PIPE, text=True,
    )
    lines, best_crew, earned = [], None, {}
    for line in game.stdout:
        lines.append(line.rstrip("\n"))
        assert len(lines) < 10_000, (seed, "the game is going round in circles", lines[-5:])
        reply = None
        if found := re.match(r"Reward: (\d+)|.* gone, (\d+) left", line):
            reward = int(found[1] or found[2])
        elif re.match(r"\w+ offers?: ", line):
            shares = shares_in(line)
            assert sum(shares.values()) == reward, (seed, line, reward)
        elif line.startswith("Agreed!"):
            for name, share in shares.items():
                earned[name] = earned.get(name, 0) + share
        elif line.startswith("  keep") and best_crew is None:
            keep, best_crew = line.removeprefix("  keep").strip().split(":")
            if seed % 2 == 0 and int(keep) >= 5:  # Overpay, so that sore partners forgive.
                best_crew = re.sub(r"\d+", lambda price: str(int(price[0]) + 1), best_crew)
        elif line.startswith("> Your turn"):
            reply, best_crew = best_crew or "crews", None
        elif line.startswith("> Will you haul"):
            assert line.startswith(f"> Will you haul for {shares['You']}?"), (seed, line)
            reply = "no" if len(lines) % 4 == 0 else "yes"
            if len(lines) % 4 == 1 and "ask SHARE" in line and shares["You"] + EXTRA <= reward:
                reply = f"ask {shares['You'] + EXTRA}"
        elif line.startswith("> You're left out"):
            reply = "bid 8"

        if re.match(r".* refuses?\. ", line) or line.endswith("won't haul for scraps."):
            assert not lines[-2].startswith("You offer"), (seed, "an asking price was refused")
        if reply:
            print(reply, file=game.stdin, flush=True)

    assert game.wait() == 0, seed
    assert lines[-1].startswith("The crumb is home!"), (seed, lines[-1])
    names = lines[lines.index("FINAL PORTIONS") + 1].split()
    portions = dict(zip(names, map(int, lines[-3].split()[1:])))
    assert sum(portions.values()) == 800, (seed, portions)
    for name in names[:-1]:
        assert portions[name] == earned.get(name, 0), (seed, name)

    del portions["Birds"]
    audit_verdict(lines[-1], portions)
    audit_log(lines)
    audit_soreness(lines)


for seed in [*range(100), 2**64 - 1]:
    play(seed)
