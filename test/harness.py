"""What the scripts share: writing the inputs, running the built program and timing it."""
import os
import resource
import subprocess

LONDON = os.path.join(os.path.dirname(__file__), "..", "example", "london.clock")


def write(name, lines):
    with open(name, "w") as file:
        file.write("\n".join(lines))


def read(name):
    """Returns the text of a feed or a grid, such as people/ann.ics."""
    with open(f"site/{name}") as file:
        return file.read()


def feed_lines(name, *properties):
    """Returns the lines of a feed that begin with one of `properties`."""
    return [line for line in read(name).splitlines() if line.startswith(properties)]


def run(arguments, exit_code, timeout):
    command = [os.environ["PROGRAM"], *arguments]
    result = subprocess.run(command, capture_output=True, text=True, timeout=timeout)
    assert result.returncode == exit_code, f"exit code {result.returncode}: {result.stderr[:1000]}"
    return result


def check(plan, exit_code, timeout):
    """Checks the plan with these lines, which reports call "plan"."""
    write("plan", plan)
    return run(["check", "plan"], exit_code, timeout)


def build(plan, first, last, clock=None, exit_code=0, timeout=None):
    """Builds the plan into site/. The clock table is London's, unless its lines are given."""
    write("plan", plan)
    if clock:
        write("clock", clock)

    options = ["--clock", "clock" if clock else LONDON, "--from", f"{first}", "--to", f"{last}"]
    return run(["build", "plan", *options, "--out", "site"], exit_code, timeout)


def seconds_to_build_a_year(plan):
    """Returns the seconds that it spent computing, which the disk and other scripts hardly sway."""
    before = resource.getrusage(resource.RUSAGE_CHILDREN).ru_utime
    build(plan, "2027-01-01", "2027-12-31")
    return resource.getrusage(resource.RUSAGE_CHILDREN).ru_utime - before


def weekly_club(*more):
    """Returns a plan whose club meets on Thursdays from 7 January 2027. `more` begins on line 8."""
    return [
        "calendar large.example: Large",
        "audience all: All",
        "series club: Club",
        "  for all",
        "  meets every Thursday",
        "  at 19:00 to 20:00",
        "  starts 2027-01-07",
        *more,
    ]
