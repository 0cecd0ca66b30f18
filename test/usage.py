"""Measures the threads and the memory that the built program uses, on Linux."""
import os
import re
import subprocess
import time
from pathlib import Path

from program import command, save_study


def count_busy_threads(core_count, task_count):
    """Returns how many threads compute for over a tenth as long as the busiest."""
    environment = {**os.environ, "STET_CORES": str(core_count)}
    with subprocess.Popen(command(2, task_count), env=environment, stdout=subprocess.PIPE) as child:
        time.sleep(1)
        stats = Path(f"/proc/{child.pid}/task").glob("*/stat")
        user_times = [int(stat.read_text().rpartition(")")[2].split()[11]) for stat in stats]
        child.communicate()
    assert child.returncode == 0
    return sum(ticks > max(user_times) / 10 for ticks in user_times)


def peak_megabytes(seconds, task_count, caps=()):
    """Returns the most memory that a search holds."""
    peak = 0
    with subprocess.Popen(command(seconds, task_count, caps), stdout=subprocess.DEVNULL) as child:
        while child.poll() is None:
            if found := re.search(r"VmHWM:\s*(\d+)", Path(f"/proc/{child.pid}/status").read_text()):
                peak = int(found[1]) * 1024 // 1_000_000
            time.sleep(0.02)
    assert child.returncode == 0 and peak > 0
    return peak


def check_memory(study, seconds, caps=()):
    save_study(study)
    few, many = (peak_megabytes(seconds, task_count, caps) for task_count in (16, 10_000))
    shape = f"{len(study.current)} feeders, {len(study.targets)} stages"
    print(f"{shape}, {seconds} s: {few} MB with 16 tasks, and {many} MB with 10000")
    assert many <= few + 1_000
