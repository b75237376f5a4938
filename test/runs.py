"""Runs the built program on a site, and checks and times it."""
import contextlib
import os
import resource
import subprocess

from plan_check import PrintedPlan


def site_file(site, mast=(0, 0)):
    lines = [f"mast {mast[0]} {mast[1]}"]
    for name, antenna in site.antennas.items():
        aimed = "" if antenna.aimed is None else f" aimed {antenna.aimed}"
        lines.append(f"antenna {name} width {antenna.width} range {antenna.range} capacity {antenna.capacity}{aimed}")
    lines += [f"forbid {start} {end}" for start, end in site.forbidden]
    lines += [f"customer {name} {mast[0] + east} {mast[1] + north}" for name, (east, north) in site.customers.items()]
    return "\n".join(lines)


def run(site, mast=(0, 0), whole=False, **options):
    command = [os.environ["PROGRAM"]] + [f"--{name}={value}" for name, value in options.items() if value is not None]
    if whole:
        command.append("--whole")
    return subprocess.run(command, input=site_file(site, mast), stdout=subprocess.PIPE, encoding="utf-8", check=True).stdout


@contextlib.contextmanager
def shown_on_failure(site, **options):
    """If the block fails, prints the options and the site's file, or the start of a long one."""
    try:
        yield
    except Exception:
        print(f"# {options}\n{site_file(site)}"[:5000])
        raise


def checked_plan(site, **options):
    plan = PrintedPlan(site, run(site, **options), **options)
    plan.check()
    return plan


def seconds_used():
    return resource.getrusage(resource.RUSAGE_CHILDREN).ru_utime


def plan_within(seconds, site, **options):
    with shown_on_failure(site, **options):
        before = seconds_used()
        plan = checked_plan(site, **options)
        took = seconds_used() - before
        assert took < seconds, f"it took {took:.1f} s, and the limit is {seconds}"
    return plan


def counts(plan):
    """Returns the number served and the number turned."""
    return len(plan.servers), len(plan.turned)


def sorted_loads(plan):
    return sorted(len(beam.members) for beam in plan.beams.values())


def sorted_rooms(plan):
    return sorted(beam.room for beam in plan.beams.values())
