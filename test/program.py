"""Runs the built program, $PROGRAM, for the scripts in this folder, and reads its report."""
import os
import re
import resource
import subprocess


def run(plan_text, *options, processor_seconds=None, name="the district"):
    """Returns what it prints. The limit is in processor time, so that a busy machine passes too."""
    def limit_time():
        if processor_seconds is not None:
            resource.setrlimit(resource.RLIMIT_CPU, (processor_seconds, processor_seconds))

    ended = subprocess.run([os.environ["PROGRAM"], "-", *options], input=plan_text, text=True,
                           stdout=subprocess.PIPE, preexec_fn=limit_time)
    limit = f", with {processor_seconds} s of processor time" if processor_seconds else ""
    assert ended.returncode == 0, f"{name} ended with {ended.returncode} for {options}{limit}"
    return ended.stdout


def processor_seconds_so_far():
    return resource.getrusage(resource.RUSAGE_CHILDREN).ru_utime


def last_cell(report, title):
    return re.search(rf"^{title} .* (\S+)$", report, re.MULTILINE)[1]


def clearing_seconds(report, title):
    minutes, seconds = last_cell(report, title).split(":")
    return 60 * int(minutes) + int(seconds)


def rows_under(report, heading):
    """The words in each row of the table that has this heading."""
    return [row.split() for row in report.split(heading)[1].split("\n\n")[0].splitlines()[1:]]
