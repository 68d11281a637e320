# What large.py's checks share: a shop, and a run of the built program that follows its sheet.
import datetime
import os
import re
import resource
import subprocess
import time
from typing import NamedTuple


class Job(NamedTuple):
    name: str
    day: int  # Counted from the first day.
    inks: list  # As the file lists them. The program breaks ties by which ink comes up first.
    is_rush: bool = False

    def line(self):
        due = datetime.date(2027, 1, 11) + datetime.timedelta(self.day)
        return f"{due} | {self.name} | {', '.join(self.inks)}" + (" | rush" if self.is_rush else "")


class Shop(NamedTuple):
    stations: int
    jobs: list
    loaded: list = None  # Each station's ink, or "-". With None, the file has no such line.
    reserved: dict = {}  # Each reserved station's ink, or None if it's closed.

    def file(self):
        lines = [f"stations: {self.stations}"]
        if self.loaded is not None:
            lines.append(f"loaded: {', '.join(self.loaded)}")
        for station, ink in self.reserved.items():
            lines.append(f"station {station}: " + (f"only {ink}" if ink else "closed"))
        return "\n".join(lines + [job.line() for job in self.jobs])


class Run(NamedTuple):
    sheet: str
    order: list  # The jobs' names.
    changes: int
    listed_changes: int
    orders_scored: int
    seconds: float
    cpu_seconds: float

    def figures(self):
        return self.changes, self.listed_changes, self.orders_scored


# Runs $PROGRAM, and checks that the sheet keeps the shop's rules and has the right count.
def run(shop, orders=None):
    options = [] if orders is None else ["--orders", str(orders)]
    began, cpu_began = time.monotonic(), cpu_time()
    sheet = subprocess.run(
        [os.environ["PROGRAM"], *options],
        input=shop.file().encode(), stdout=subprocess.PIPE, check=True,
    ).stdout.decode()
    seconds, cpu_seconds = time.monotonic() - began, cpu_time() - cpu_began

    summary = " ".join(sheet.splitlines()[-2:]).replace(",", "")
    changes, listed_changes, orders_scored = map(int, re.findall(r"\d+", summary))
    order, washes = follow(shop, sheet)
    assert washes == changes, f"{washes} washes, but a count of {changes}"
    return Run(sheet, order, changes, listed_changes, orders_scored, seconds, cpu_seconds)


def cpu_time():
    return resource.getrusage(resource.RUSAGE_CHILDREN).ru_utime


# Does what the sheet says, as a printer would. Returns the jobs' names and the number of washes.
def follow(shop, sheet):
    press = {station: ink for station, ink in enumerate(shop.loaded or [], 1) if ink != "-"}
    waiting = {job.name: job for job in shop.jobs}
    order, washes, today, last_ordinary_day = [], 0, 0, None
    for line in map(str.strip, sheet.splitlines()):
        if found := re.fullmatch(r"\d+\. (RUSH: )?(\w+)", line):
            job = waiting[found[2]]
            assert bool(found[1]) == job.is_rush, line
        elif found := re.fullmatch(r"Station (\d+): (?:wash out (\w+), )?load (\w+)", line):
            station = int(found[1])
            assert 1 <= station <= shop.stations and press.get(station) == found[2], line
            press[station] = found[3]
            washes += found[2] is not None
        elif line.startswith("Print with"):
            order.append(waiting.pop(job.name).name)
            assert job.day >= today and set(job.inks) <= set(press.values()), job
            places = re.findall(r"(\w+) \((\d+)\)", line)
            assert sorted(ink for ink, _ in places) == sorted(job.inks), line
            assert all(press.get(int(station)) == ink for ink, station in places), line
            assert all(press.get(station) == ink for station, ink in shop.reserved.items()), job
            assert len(set(press.values())) == len(press), job
            if job.is_rush:
                assert job.day != last_ordinary_day, job
            else:
                last_ordinary_day = job.day
            today = job.day
    assert not waiting
    return order, washes
