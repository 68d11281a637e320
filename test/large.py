#!/usr/bin/env python3
# Runs the built program on large files, times it, and follows each sheet to check the shop's rules.
import datetime
import hashlib
import itertools
import os
import random
import re
import resource
import subprocess
import time


def make_jobs(count, days, inks, least, most):
    rng = random.Random(count)
    weights = [1 / (ink + 1) for ink in range(inks)]
    jobs = {}
    for number in range(count):
        size, needs = rng.randint(least, most), set()
        while len(needs) < size:
            needs.add(f"ink{rng.choices(range(inks), weights)[0]}")
        due = datetime.date(2027, 1, 11) + datetime.timedelta(rng.randrange(days))
        jobs[f"job{number}"] = (due, needs)
    return jobs


# Returns the number of washes. `reserved` has each reserved station's ink, or None if it's closed.
def follow(sheet, stations, reserved, jobs, rushes):
    press, waiting, washes, today = {}, dict(jobs), 0, datetime.date.min
    last_ordinary_day = None
    for line in map(str.strip, sheet.splitlines()):
        if found := re.fullmatch(r"\d+\. (RUSH: )?(\w+)", line):
            job = found[2]
            assert bool(found[1]) == (job in rushes), line
        elif found := re.fullmatch(r"Station (\d+): (?:wash out (\w+), )?load (\w+)", line):
            station = int(found[1])
            assert 1 <= station <= stations and press.get(station) == found[2], line
            press[station] = found[3]
            washes += found[2] is not None
        elif line.startswith("Print with"):
            due, needs = waiting.pop(job)
            assert due >= today and needs <= set(press.values()), job
            places = re.findall(r"(\w+) \((\d+)\)", line)
            assert sorted(ink for ink, _ in places) == sorted(needs), line
            assert all(press.get(int(station)) == ink for ink, station in places), line
            assert all(press.get(station) == ink for station, ink in reserved.items()), job
            assert len(set(press.values())) == len(press), job
            if job in rushes:
                assert due != last_ordinary_day, job
            else:
                last_ordinary_day = due
            today = due
    assert not waiting
    return washes


def run(settings, jobs, *options, rushes=()):
    lines = [
        f"{due} | {name} | {', '.join(sorted(needs))}" + (" | rush" if name in rushes else "")
        for name, (due, needs) in jobs.items()
    ]
    return subprocess.run(
        [os.environ["PROGRAM"], *options],
        input="\n".join([settings] + lines), stdout=subprocess.PIPE, text=True, check=True,
    ).stdout


# Returns the sheet's changes, the listed order's changes and the number of orders scored.
def figures(sheet):
    summary = " ".join(sheet.splitlines()[-2:]).replace(",", "")
    return tuple(map(int, re.findall(r"\d+", summary)))


def check(stations, jobs, orders, share_left, reserved={}, rushes=()):
    settings = [f"stations: {stations}"]
    for station, ink in reserved.items():
        settings.append(f"station {station}: " + (f"only {ink}" if ink else "closed"))
    began = time.monotonic()
    sheet = run("\n".join(settings), jobs, "--orders", str(orders), rushes=rushes)
    seconds = time.monotonic() - began
    changes, listed, scored = figures(sheet)
    print(f"{len(jobs)} jobs: {listed} changes down to {changes}, {scored} orders in {seconds:.2f}s")
    assert follow(sheet, stations, reserved, jobs, rushes) == changes
    assert scored == orders and changes <= share_left * listed
    assert seconds < 10


# The search does just as well as if each day's rush jobs had a day of their own, just before it.
def check_like_split_days(jobs, rushes):
    split = {
        name: (datetime.date.fromordinal(2 * due.toordinal() - (name in rushes)), needs)
        for name, (due, needs) in jobs.items()
    }
    marked, unmarked = run("stations: 8", jobs, rushes=rushes), run("stations: 8", split)
    assert re.findall(r"job\d+", marked) == re.findall(r"job\d+", unmarked)
    assert figures(marked) == figures(unmarked)


def check_four_designs():
    designs = [{"navy", "gold"}, {"white", "red"}, {"white", "black"}, {"red", "navy"}]
    jobs = {f"J{n + 1}": (datetime.date(2027, 1, 11), designs[n % 4]) for n in range(400)}
    sheet = run("stations: 2\nloaded: white, black", jobs)
    assert figures(sheet) == (3, 601, 8_000_000), figures(sheet)
    order = [f"J{n}" for first in (3, 2, 4, 1) for n in range(first, 401, 4)]
    assert re.findall(r"J\d+", sheet) == order


# A busy shop's quarter, on a partly loaded press. A few inks are in many jobs, and most are rare.
def make_quarter(stations):
    rng = random.Random(1)
    weights = [1 / (ink + 1) for ink in range(64)]
    loaded = ["-" if ink % 3 == 2 else f"ink{ink}" for ink in range(stations * 2 // 3)]
    lines = [f"stations: {stations}", f"loaded: {', '.join(loaded)}"]
    for number in range(1200):
        size, needs = rng.randint(1, min(8, stations)), set()
        while len(needs) < size:
            needs.add(rng.choices(range(64), weights)[0])
        due = datetime.date(2027, 1, 11) + datetime.timedelta(rng.randrange(60))
        lines.append(f"{due} | job{number} | {', '.join(f'ink{ink}' for ink in sorted(needs))}")
    return "\n".join(lines)


def without_repeats(file):
    settings, jobs = file.splitlines()[:2], {}
    for line in file.splitlines()[2:]:
        due, _, needs = line.split(" | ")
        jobs.setdefault((due, needs), line)
    return "\n".join(settings + list(jobs.values()))


# Returns the sheet's figures.
def check_digest(file, expected):
    sheet = subprocess.run(
        [os.environ["PROGRAM"], "--orders", "2000000"],
        input=file.encode(), stdout=subprocess.PIPE, check=True,
    ).stdout
    digest = hashlib.sha256(sheet).hexdigest()[:16]
    assert digest == expected, digest
    return figures(sheet.decode())


# The digests pin the sheets, so that tuning can't change them.
def check_quarter(stations, digest, digest_without_repeats):
    file = make_quarter(stations)
    began = time.monotonic()
    changes, _, scored = check_digest(file, digest)
    print(f"a quarter on {stations} stations: {time.monotonic() - began:.2f}s")
    assert check_digest(without_repeats(file), digest_without_repeats)[::2] == (changes, scored)


def day(number):
    return datetime.date(2027, 1, 11) + datetime.timedelta(number)


def busy_day(number):
    return {f"busy{number}_{j}": (day(number), {f"i{j}", f"i{(7 * j + 3) % 30}"}) for j in range(30)}


def standing_order(name, days, needs):
    return {f"{name}{number}": (day(number), needs) for number in days}


# The processor's time, which other programs disturb less than the clock's. It's the best of three.
def search_time(stations, jobs, rushes=()):
    times = []
    for _ in range(3):
        began = resource.getrusage(resource.RUSAGE_CHILDREN).ru_utime
        sheet = run(f"stations: {stations}", jobs, "--orders", "1000000", rushes=rushes)
        times.append(resource.getrusage(resource.RUSAGE_CHILDREN).ru_utime - began)
    changes, _, scored = figures(sheet)
    assert follow(sheet, stations, {}, jobs, rushes) == changes and scored == 1_000_000
    return min(times)


def check_standing_orders():
    alone = search_time(16, busy_day(0))
    for days in [365, 1825]:
        later = range(1, days + 1)
        bags, copies = standing_order("bags", later, {"black"}), standing_order("r", later, {"black"})
        for jobs in [
            busy_day(0) | bags,
            busy_day(days + 1) | bags,
            busy_day(0) | standing_order("bags", later, {"black", "white"}),
            busy_day(0) | bags | copies,
        ]:
            ratio = search_time(16, jobs, rushes=copies) / alone
            assert ratio <= 2, f"{len(jobs)} jobs took {ratio:.1f} times as long as the busy day"


# Days with nothing to reorder add little time, whatever their inks, and wherever the busy days are.
def check_quiet_days(seed):
    rng = random.Random(seed)
    stations, days = rng.choice([8, 12, 16, 18]), rng.randint(500, 2000)
    busy, quiet, rushes = {}, {}, {}
    busy_days = rng.sample([0, days // 2, days], 1 + seed % 3)
    for number in busy_days:
        busy |= busy_day(number)
    inks = ["black", "white", "gold", "i0", "i7"]
    rota = [set(rng.sample(inks, rng.randint(1, 3))) for _ in range(rng.randint(1, 7))]
    for number in range(days):
        if number not in busy_days:
            quiet[f"quiet{number}"] = (day(number), rota[number % len(rota)])
            if seed % 2:
                rushes[f"rush{number}"] = (day(number), rng.choice(rota))
    ratio = search_time(stations, busy | quiet | rushes, rushes) / search_time(stations, busy)
    assert ratio <= 2, f"with seed {seed}, quiet days made it take {ratio:.1f} times as long"


def palette(letter, size=8):
    return [f"{letter}{number}" for number in range(size)]


def combinations(inks, size, count):
    return list(itertools.islice(itertools.combinations(inks, size), count))


# The count that the default search gets for one day's designs.
def changes_for(stations, loaded, designs):
    jobs = {f"job{number}": (day(0), set(needs)) for number, needs in enumerate(designs)}
    return figures(run(f"stations: {stations}\nloaded: {', '.join(loaded)}", jobs))[0]


def check_listed_palettes():
    a, b, c = map(palette, "abc")
    for loaded, blocks, expected in [
        (b, [combinations(a, 5, 50), combinations(b, 5, 10)], 8),
        (c, [combinations(inks, 3, 30) for inks in (a, b, c)], 16),
    ]:
        for listing in itertools.permutations(blocks):
            changes = changes_for(8, loaded, sum(listing, []))
            assert changes == expected, f"{changes} changes, where {expected} would do"


# If a day's palettes share no ink, and each fits on the press, no ink has to be loaded twice.
def check_drawn_palettes(seed):
    rng = random.Random(seed)
    stations = rng.choice([6, 8, 12])
    palettes = [palette(letter, stations - rng.randrange(2)) for letter in "abcde"[:rng.randint(2, 5)]]
    blocks = []
    for inks in palettes:
        count = rng.randint(10, 120)
        if rng.randrange(2):
            blocks.append(combinations(inks, rng.randint(2, 4), count))
        else:
            blocks.append([rng.sample(inks, rng.randint(1, 5)) for _ in range(count)])
    designs = sum(blocks, [])
    if seed % 3 == 0:
        rng.shuffle(designs)
    loaded = rng.choice(palettes)[:rng.choice([0, 3, stations, stations])]
    fewest = max(len(set(loaded).union(*designs)) - stations, 0)
    changes = changes_for(stations, loaded, designs)
    assert changes == fewest, f"with seed {seed}, {changes} changes, where {fewest} would do"


# Eight ordinary shops take no more than `most` changes in all, which tuning mustn't raise.
def check_total(count, days, most):
    total = sum(
        figures(run(f"stations: {stations}", make_jobs(count + shop, days, 64, 1, 6)))[0]
        for shop, stations in enumerate([6, 8, 12, 16] * 2)
    )
    assert total <= most, total


check(8, make_jobs(300, 10, 40, 1, 6), orders=900_000, share_left=0.65)
check(63, make_jobs(200, 2, 64, 20, 50), orders=300_000, share_left=0.6)
check(8, make_jobs(100_000, 1, 64, 1, 6), orders=900_000, share_left=0.9)
dryer = {1: "ink0", 2: None, 8: "ink1"}
check(8, make_jobs(300, 10, 40, 1, 5), orders=900_000, share_left=0.65, reserved=dryer)
mostly_closed = {station: None for station in range(100_000, 0, -1) if station % 12_500}
check(100_000, make_jobs(60, 2, 40, 1, 6), orders=900_000, share_left=0.65, reserved=mostly_closed)
every_tenth = {f"job{number}" for number in range(0, 100_000, 10)}
check(8, make_jobs(300, 10, 40, 1, 6), orders=900_000, share_left=0.7, rushes=every_tenth)
check(8, make_jobs(100_000, 2, 64, 1, 6), orders=900_000, share_left=0.9, rushes=every_tenth)
check_like_split_days(make_jobs(300, 10, 40, 1, 6), every_tenth)
check_four_designs()
for seed in range(24):
    check_drawn_palettes(seed)
check_listed_palettes()
for seed in range(6):
    check_quiet_days(seed)
check_standing_orders()
check_total(200, 5, most=1567)
check_total(1200, 60, most=10_888)
check_quarter(6, "594f6de12d5d6b5d", "a7cbb8396c389d98")
check_quarter(8, "d239a4324fd8cc01", "da4f3a9fff1ae655")
check_quarter(12, "21b8910b1c8b2a7d", "2d44910cc92bb183")
check_quarter(16, "b5042341fac00816", "611be77d2e91695c")
