"""Saves a study in the working folder, and runs the built program on it against the clock."""
import os
import subprocess
import time

# NOTES.md lets a search run over its time limit by "a fraction of a second".
MAX_OVERRUN_SECONDS = 0.5


def save(path, header, rows):
    with open(path, "w") as file:
        for row in [header, *rows]:
            print(",".join(map(str, row)), file=file)


def yes_or_no(answer):
    return "yes" if answer else "no"


def save_study(study):
    profiles = [f"p{n}" for n in range(len(study.demand["f0"]))]
    save("stages.csv", ["stage", "target_kw"], study.targets.items())
    save("feeders.csv", ["feeder", "stage", "protected", "pinned"], (
        [name, stage, yes_or_no(name in study.protected), yes_or_no(name in study.pinned)]
        for name, stage in study.current.items()
    ))
    save("demand.csv", ["feeder", *profiles], ([name, *row] for name, row in study.demand.items()))


def command(seconds, task_count, caps=()):
    """Returns the command that searches the study that was saved last."""
    return [
        os.environ["PROGRAM"], "--stages", "stages.csv", "--feeders", "feeders.csv",
        "--demand", "demand.csv", "--time-limit", f"{seconds}s", "--tasks", str(task_count),
        *(["--max-changes", ",".join(map(str, caps))] if caps else []),
    ]


def run(seconds, task_count, caps=()):
    start = time.monotonic()
    output = subprocess.check_output(command(seconds, task_count, caps), text=True)
    return output, time.monotonic() - start


def outputs_before_and_after(study, seconds, task_count, caps=()):
    save_study(study)
    before, overhead = run(0, 1, caps)  # Reading and printing are outside the time limit.
    assert overhead < 3, f"it took {overhead} s with no search"
    after, elapsed = run(seconds, task_count, caps)
    assert seconds <= elapsed < overhead + seconds + MAX_OVERRUN_SECONDS, (
        f"a search of {seconds} s took {elapsed} s, where one of 0 s took {overhead} s"
    )
    return before, after
