#!/usr/bin/env python3
# Runs the built program on large files, to check its speed and how good its orders are. `run` follows
# every sheet, and checks the shop's rules as it goes.
import hashlib
import itertools
import random

from shops import Job, Shop, run


# Drawn shops


# A few inks are in many jobs, and most are rare. `ink_key` sorts each job's inks, by their numbers.
def draw_jobs(count, days, inks=64, sizes=(1, 6), seed=None, ink_key=str):
    rng = random.Random(count if seed is None else seed)
    weights = [1 / (ink + 1) for ink in range(inks)]
    jobs = []
    for number in range(count):
        size, needs = rng.randint(*sizes), set()
        while len(needs) < size:
            needs.add(rng.choices(range(inks), weights)[0])
        names = [f"ink{ink}" for ink in sorted(needs, key=ink_key)]
        jobs.append(Job(f"job{number}", rng.randrange(days), names))
    return jobs


def rush_every_tenth(jobs):
    return [job._replace(is_rush=number % 10 == 0) for number, job in enumerate(jobs)]


def check_search_soon_saves_changes():
    two_weeks = draw_jobs(300, days=10, inks=40)
    dryer = {1: "ink0", 2: None, 8: "ink1"}
    mostly_closed = {station: None for station in range(100_000, 0, -1) if station % 12_500}

    # Each shop, the orders to score, and the share of the listed order's changes that may be left.
    for shop, orders, share_left in [
        (Shop(8, two_weeks), 900_000, 0.65),
        (Shop(63, draw_jobs(200, days=2, sizes=(20, 50))), 300_000, 0.6),
        (Shop(8, draw_jobs(100_000, days=1)), 900_000, 0.9),
        (Shop(8, draw_jobs(300, days=10, inks=40, sizes=(1, 5)), reserved=dryer), 900_000, 0.65),
        (Shop(100_000, draw_jobs(60, days=2, inks=40), reserved=mostly_closed), 900_000, 0.65),
        (Shop(8, rush_every_tenth(two_weeks)), 900_000, 0.7),
        (Shop(8, rush_every_tenth(draw_jobs(100_000, days=2))), 900_000, 0.9),
    ]:
        result = run(shop, orders)
        print(
            f"{len(shop.jobs)} jobs: {result.listed_changes} changes down to {result.changes},",
            f"{result.orders_scored} orders in {result.seconds:.2f}s",
        )
        assert result.orders_scored == orders
        assert result.changes <= share_left * result.listed_changes
        assert result.seconds < 10


# The search does just as well as if each day's rush jobs had a day of their own, just before it.
def check_rush_jobs_are_like_an_earlier_day():
    jobs = rush_every_tenth(draw_jobs(300, days=10, inks=40))
    split = [Job(job.name, 2 * job.day + (not job.is_rush), job.inks) for job in jobs]
    marked, unmarked = run(Shop(8, jobs)), run(Shop(8, split))
    assert marked.order == unmarked.order and marked.figures() == unmarked.figures()


def check_repeats_run_together():
    designs = [["gold", "navy"], ["red", "white"], ["black", "white"], ["navy", "red"]]
    jobs = [Job(f"J{n + 1}", 0, designs[n % 4]) for n in range(400)]
    result = run(Shop(2, jobs, loaded=["white", "black"]))
    assert result.figures() == (3, 601, 8_000_000), result.figures()
    assert result.order == [f"J{n}" for first in (3, 2, 4, 1) for n in range(first, 401, 4)]


# Days with nothing to reorder


def busy_day(day):
    return [Job(f"busy{day}_{j}", day, sorted({f"i{j}", f"i{(7 * j + 3) % 30}"})) for j in range(30)]


def standing_order(name, days, inks, is_rush=False):
    return [Job(f"{name}{day}", day, inks, is_rush) for day in range(1, days + 1)]


# The processor's time, which other programs disturb less than the clock's. It's the best of three.
def search_time(stations, jobs):
    results = [run(Shop(stations, jobs), orders=1_000_000) for _ in range(3)]
    assert all(result.orders_scored == 1_000_000 for result in results)
    return min(result.cpu_seconds for result in results)


def check_standing_orders_add_little_time():
    alone = search_time(16, busy_day(0))
    for days in [365, 1825]:
        bags = standing_order("bags", days, ["black"])
        for jobs in [
            busy_day(0) + bags,
            busy_day(days + 1) + bags,
            busy_day(0) + standing_order("bags", days, ["black", "white"]),
            busy_day(0) + bags + standing_order("r", days, ["black"], is_rush=True),
        ]:
            ratio = search_time(16, jobs) / alone
            assert ratio <= 2, f"{len(jobs)} jobs took {ratio:.1f} times as long as the busy day"


# That holds whatever the quiet days' inks are, and wherever the busy days are.
def check_quiet_days_add_little_time(seed):
    rng = random.Random(seed)
    stations, days = rng.choice([8, 12, 16, 18]), rng.randint(500, 2000)
    busy_days = rng.sample([0, days // 2, days], 1 + seed % 3)
    busy, quiet, rushes = [job for day in busy_days for job in busy_day(day)], [], []
    inks = ["black", "white", "gold", "i0", "i7"]
    rota = [sorted(rng.sample(inks, rng.randint(1, 3))) for _ in range(rng.randint(1, 7))]
    for day in range(days):
        if day not in busy_days:
            quiet.append(Job(f"quiet{day}", day, rota[day % len(rota)]))
            if seed % 2:
                rushes.append(Job(f"rush{day}", day, rng.choice(rota), is_rush=True))
    ratio = search_time(stations, busy + quiet + rushes) / search_time(stations, busy)
    assert ratio <= 2, f"with seed {seed}, quiet days made it take {ratio:.1f} times as long"


# Palettes


def palette(letter, size=8):
    return [f"{letter}{number}" for number in range(size)]


def combinations(inks, size, count):
    return list(itertools.islice(itertools.combinations(inks, size), count))


# The count that the default search gets for one day's designs.
def changes_for(stations, loaded, designs):
    jobs = [Job(f"job{number}", 0, sorted(inks)) for number, inks in enumerate(designs)]
    return run(Shop(stations, jobs, loaded)).changes


def check_palettes_can_be_listed_in_any_order():
    a, b, c = map(palette, "abc")
    for loaded, blocks, expected in [
        (b, [combinations(a, 5, 50), combinations(b, 5, 10)], 8),
        (c, [combinations(inks, 3, 30) for inks in (a, b, c)], 16),
    ]:
        for listing in itertools.permutations(blocks):
            changes = changes_for(8, loaded, sum(listing, []))
            assert changes == expected, f"{changes} changes, where {expected} would do"


# If a day's palettes share no ink, and each fits on the press, no ink has to be loaded twice.
def check_separate_palettes_load_no_ink_twice(seed):
    rng = random.Random(seed)
    stations = rng.choice([6, 8, 12])
    palettes = [palette(letter, stations - rng.randrange(2)) for letter in "abcde"[:rng.randint(2, 5)]]
    blocks = []
    for inks in palettes:
        count = rng.randint(10, 120)
        if rng.randrange(2):
            blocks.append(combinations(inks, rng.randint(2, 4), count))
        else:
            blocks.append([rng.sample(inks, rng.randint(1, 5)) for _ in range(count)])
    designs = sum(blocks, [])
    if seed % 3 == 0:
        rng.shuffle(designs)
    loaded = rng.choice(palettes)[:rng.choice([0, 3, stations, stations])]
    fewest = max(len(set(loaded).union(*designs)) - stations, 0)
    changes = changes_for(stations, loaded, designs)
    assert changes == fewest, f"with seed {seed}, {changes} changes, where {fewest} would do"


# Answers that earlier versions gave. They also depend on just what draw_jobs draws.


# Each limit is the total that the search got for these eight shops before it went in rounds and had
# a greedy start (see commit 45bc521). It may be lowered to what a better search gets. It may only be
# raised if the owner accepts worse orders.
def check_ordinary_shops_take_no_more_changes_than_before():
    for count, days, limit in [(200, 5, 1567), (1200, 60, 10_888)]:
        total = sum(
            run(Shop(stations, draw_jobs(count + number, days))).changes
            for number, stations in enumerate([6, 8, 12, 16] * 2)
        )
        assert total <= limit, f"{total} changes, where {limit} used to do"


# A busy shop's quarter, on a partly loaded press.
def draw_quarter(stations):
    jobs = draw_jobs(1200, days=60, sizes=(1, min(8, stations)), seed=1, ink_key=int)
    loaded = ["-" if ink % 3 == 2 else f"ink{ink}" for ink in range(stations * 2 // 3)]
    return Shop(stations, jobs, loaded)


def without_repeats(shop):
    firsts = {}
    for job in shop.jobs:
        firsts.setdefault((job.day, frozenset(job.inks), job.is_rush), job)
    return shop._replace(jobs=list(firsts.values()))


def digest(sheet):
    return hashlib.sha256(sheet.encode()).hexdigest()[:16]


# The digests are of the program's own sheets, with and without repeats, as of commit ef425b4. They
# pin those sheets, so that tuning or tidying can't change them. Only renew them, from what a failure
# prints, if a ticket lets the order or the wording change, and the checks above still pass.
def check_quarters_keep_their_sheets():
    for stations, *expected in [
        (6, "594f6de12d5d6b5d", "a7cbb8396c389d98"),
        (8, "d239a4324fd8cc01", "da4f3a9fff1ae655"),
        (12, "21b8910b1c8b2a7d", "2d44910cc92bb183"),
        (16, "b5042341fac00816", "611be77d2e91695c"),
    ]:
        shop = draw_quarter(stations)
        whole, bare = run(shop, orders=2_000_000), run(without_repeats(shop), orders=2_000_000)
        print(f"a quarter on {stations} stations: {whole.seconds:.2f}s")
        digests = [digest(whole.sheet), digest(bare.sheet)]
        assert digests == expected, (stations, *digests)
        assert (whole.changes, whole.orders_scored) == (bare.changes, bare.orders_scored)


check_search_soon_saves_changes()
check_rush_jobs_are_like_an_earlier_day()
check_repeats_run_together()
check_standing_orders_add_little_time()
for seed in range(6):
    check_quiet_days_add_little_time(seed)
check_palettes_can_be_listed_in_any_order()
for seed in range(24):
    check_separate_palettes_load_no_ink_twice(seed)
check_ordinary_shops_take_no_more_changes_than_before()
check_quarters_keep_their_sheets()
