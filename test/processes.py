#!/usr/bin/env python3
"""Runs the built program with real checkers, pipes and signals."""
import fcntl
import json
import os
import random
import re
import select
import shlex
import signal
import subprocess
import sys
import termios
import threading
import time

# It logs each batch's size and its own pid, and dies, hangs or holds its answer until there's a
# file named "go", if a listing tells it to.
CHECKER = r"""
import json, os, sys, time
print(os.getpid(), file=open("pids", "a"), flush=True)
print("ready", flush=True)
log, batch = open("batches", "a", buffering=1), []
for line in sys.stdin.buffer:
    if line != b"\n":
        batch.append(line)
        continue
    print(len(batch), sum(map(len, batch)) + 1, file=log)
    listings, batch = [json.loads(one) for one in batch], []
    if any(one["text"] == "die" for one in listings): os.kill(os.getpid(), 9)
    if any(one["text"] == "hang" for one in listings): time.sleep(100)
    is_held = any(one["text"] == "hold" for one in listings)
    while is_held and not os.path.exists("go"): time.sleep(0.01)
    print("\n".join(json.dumps({"id": one["id"], "revision": one["revision"], "verdict": "allowed"})
                    for one in listings), flush=True)
    if is_held: os.remove("go")
"""
with open("checker.py", "w") as file:
    file.write(CHECKER)

# The shell stays as the checker's parent, as a wrapper script would.
WRAPPED = shlex.join(["sh", "-c", f"{shlex.quote(sys.executable)} checker.py; exit $?"])


def listing(id, text="chair", revision=1, **rest):
    return (json.dumps({"id": id, "revision": revision, "text": text, **rest}) + "\n").encode()


def start(*arguments, stdout=subprocess.PIPE, stderr=subprocess.PIPE):
    for name in ["pids", "batches"]:
        open(name, "w").close()
    return subprocess.Popen([os.environ["PROGRAM"], *arguments], stdin=subprocess.PIPE,
                            stdout=stdout, stderr=stderr, start_new_session=True)


def finish(process, input=None):
    out, err = process.communicate(input, timeout=120)
    return [json.loads(line) for line in out.splitlines()], err.decode()


def batches():
    return [tuple(map(int, line.split())) for line in open("batches") if line.endswith("\n")]


def wait_until(condition):
    deadline = time.monotonic() + 60
    while not condition():
        assert time.monotonic() < deadline
        time.sleep(0.02)


def unread_bytes(pipe):
    return int.from_bytes(fcntl.ioctl(pipe, termios.FIONREAD, bytes(4)), sys.byteorder)


def state_of(pid):
    return open(f"/proc/{pid}/stat").read().rsplit(")", 1)[1].split()[0]


def checkers_are_gone():
    def is_running(pid):
        try:
            return state_of(pid) != "Z"
        except OSError:
            return False

    return not any(is_running(line.strip()) for line in open("pids"))


def finished_but_unread(count):
    """Returns a dispatcher whose checker has come and gone, and whose output pipe is full."""
    process = start(WRAPPED)
    process.stdin.write(b"".join(listing(f"n{n}") for n in range(count)))
    process.stdin.close()
    process.stdin = None
    wait_until(lambda: batches() and checkers_are_gone())
    return process


def many_listings_keep_to_the_limits():
    count = 200_000
    process = start("--max-items", "50", "--max-bytes", "7000", WRAPPED, WRAPPED)
    # The first half run into the item limit, and the second half into the byte limit.
    lines = [listing(f"n{n}", "x" * (n % 37 if n < count / 2 else n % 400)) for n in range(count)]
    reports, _ = finish(process, b"".join(lines))
    assert process.returncode == 0
    assert len(reports) == len({report["id"] for report in reports}) == count
    assert max(items for items, _ in batches()) == 50
    assert 6500 < max(size for _, size in batches()) <= 7000


def many_rechecks_are_each_finished_once():
    count = 100_000
    room = (1 << 20) - len(listing("fits", "", event="older")) - 1
    process = start("--finish-rechecks", "--recheck-after", "1ms", WRAPPED, WRAPPED)
    lines = [listing(f"n{n}", "die" * (n == 5000), event="older") for n in range(count)]
    reports, err = finish(process, b"".join(lines) + listing("fits", "x" * room, event="older"))
    assert process.returncode == 1 and f"rechecks: {count} done, 1 given up" in err
    assert len(reports) == len({report["id"] for report in reports}) == count + 1
    assert [one["id"] for one in reports if one["verdict"] != "allowed"] == ["n5000"]
    assert max(items for items, _ in batches()) == 64 and (1, 1 << 20) in batches()


def the_largest_listing_fills_a_batch_exactly():
    room = (1 << 20) - len(listing("fits", "")) - 1
    process = start(WRAPPED)
    reports, _ = finish(process, listing("fits", "x" * room) + listing("over", "x" * (room + 1)))
    assert {one["id"]: one["verdict"] for one in reports} == {"fits": "allowed", "over": "unchecked"}
    assert batches() == [(1, 1 << 20)] and process.returncode == 1


def a_stalled_reader_holds_up_no_batch():
    process = start(WRAPPED)
    process.stdin.write(b"".join(listing(f"n{n}") for n in range(20_032)))
    process.stdin.flush()
    wait_until(lambda: sum(items for items, _ in batches()) == 20_032)
    assert len(finish(process)[0]) == 20_032


def a_message_cuts_no_verdict_in_a_pipe_that_they_share():
    ids = [f"123e4567-e89b-12d3-a456-{n:06}" for n in range(2048)]
    process = start(WRAPPED, stderr=subprocess.STDOUT)
    process.stdin.write(b"".join(map(listing, ids)))
    process.stdin.flush()
    wait_until(lambda: sum(items for items, _ in batches()) == len(ids))
    process.stdin.write(b"bad\n")
    process.stdin.flush()
    wait_until(lambda: unread_bytes(process.stdin) == 0)
    lines = process.communicate(timeout=120)[0].splitlines()
    assert sum(line.startswith(b"timely: line 2049 is refused") for line in lines) == 1
    assert [json.loads(line)["id"] for line in lines if line.startswith(b"{")] == ids


def every_line_is_whole_in_one_slowly_read_stream(reader, writer):
    """Verdicts of up to README.md's 4,096 bytes, among refusals, crashes and long summaries."""
    rng = random.Random(1)
    longest_id = 4096 - len('{"id":"","revision":1,"verdict":"allowed"}\n')
    checker = shlex.join([sys.executable, "checker.py"])  # A shell would report the crashes too.
    process = start("--deadline", "1h", "--share-by", "seller", checker, stdout=writer,
                    stderr=writer)
    seller, ids = "s" * 10_000, ["die"]

    def write_bursts():
        process.stdin.write(listing("die", "die", seller=seller))
        process.stdin.flush()
        wait_until(batches)
        for _ in range(30):
            for _ in range(rng.randrange(150)):
                size = rng.choice([rng.randrange(100), rng.randrange(longest_id), longest_id])
                ids.append(f"{len(ids)}-".ljust(size, "x"))
                process.stdin.write(listing(ids[-1]))
            process.stdin.write(b"bad\n")
            process.stdin.flush()
            wait_until(lambda: unread_bytes(process.stdin) == 0)
            process.send_signal(signal.SIGUSR1)
            time.sleep(0.1)
        process.stdin.close()

    threading.Thread(target=write_bursts, daemon=True).start()
    pieces = []
    while process.poll() is None or select.select([reader], [], [], 0)[0]:
        if select.select([reader], [], [], 0.1)[0]:
            pieces.append(os.read(reader, rng.randrange(1, 2000)))
        time.sleep(0.001)

    lines = b"".join(pieces).decode().splitlines()
    assert sorted(json.loads(line)["id"] for line in lines if line[0] == "{") == sorted(ids)
    whole = re.compile(rf"""timely: checker 1 was killed by signal 9
timely: line \d+ is refused: [\w ,]+
missed deadlines: \d of \d+ \(0 late, \d unchecked\)
superseded before their deadline: 0
rechecks: 0 done, 0 given up
refused lines: \d+
missed by (seller "{seller}": 1|others: 0)""".replace("\n", "|"))
    assert all(whole.fullmatch(line) for line in lines if line[0] != "{")
    assert process.wait(timeout=60) == 1 and sum("is refused" in line for line in lines) == 30


def a_signal_loses_no_verdict_that_is_waiting_for_its_reader():
    for kind in [signal.SIGUSR1, signal.SIGTERM]:
        process = finished_but_unread(20_000)
        process.send_signal(kind)
        reports, err = finish(process)
        assert process.returncode == 0 and len(reports) == 20_000 and "of 20000" in err


def a_second_signal_gives_up_on_a_stalled_reader():
    process = finished_but_unread(20_000)
    process.send_signal(signal.SIGTERM)
    assert b"Another signal" in process.stderr.readline()
    process.send_signal(signal.SIGTERM)
    assert process.wait(timeout=60) == 3
    err = process.stderr.read()
    assert b"missed deadlines" in err and b"verdicts were lost" in err


def only_the_listing_that_kills_checkers_goes_unchecked():
    process = start(WRAPPED)
    reports, _ = finish(process, b"".join(listing(f"n{n}", "die" * (n == 5)) for n in range(8)))
    assert [one["id"] for one in reports if one["verdict"] != "allowed"] == ["n5"]
    assert len(reports) == 8 and checkers_are_gone()


def a_checker_that_closes_its_input_is_replaced_at_once():
    # The first time, it closes its input in the middle of a batch, and still answers.
    answer = shlex.quote(json.dumps({"id": "a", "revision": 1, "verdict": "allowed"}))
    script = f"""if [ -s pids ]; then exec {WRAPPED}; fi
                 echo $$ > pids; echo ready; head -c 1 > /dev/null; exec <&-
                 sleep 0.2; echo {answer}; sleep 100"""
    process = start("--max-items", "1", shlex.join(["sh", "-c", script]))
    reports, err = finish(process, listing("a", "x" * 900_000) + listing("b"))
    assert [one["verdict"] for one in reports] == ["allowed", "allowed"]
    assert "it isn't reading its input" in err and "took too long" not in err


def an_edit_that_is_read_with_a_verdict_withholds_it():
    process = start(WRAPPED)
    process.stdin.write(listing("a", "hold"))
    process.stdin.flush()
    wait_until(batches)

    # The answer and the edit are both in their pipes when the dispatcher next looks.
    wait_until(lambda: state_of(process.pid) == "S")
    process.send_signal(signal.SIGSTOP)
    wait_until(lambda: state_of(process.pid) == "T")
    open("go", "w").close()
    wait_until(lambda: not os.path.exists("go"))
    process.stdin.write(listing("a", revision=2))
    process.stdin.flush()
    process.send_signal(signal.SIGCONT)
    assert [one["revision"] for one in finish(process)[0]] == [2]


def ctrl_c_spares_the_checkers_until_they_are_done():
    process = start("--deadline", "1h", WRAPPED)
    process.stdin.write(listing("a"))
    process.stdin.flush()
    process.stdout.readline()
    process.stdin.write(listing("b") + listing("too-large", "x" * (1 << 20)))
    process.stdin.flush()
    assert b"too-large" in process.stdout.readline()  # So b has been read, and is waiting.
    os.killpg(process.pid, signal.SIGINT)
    process.wait(timeout=60)
    assert finish(process)[0] == [{"id": "b", "revision": 1, "verdict": "allowed"}]
    assert len(open("pids").readlines()) == 1 and checkers_are_gone()


def no_checker_outlives_a_killed_dispatcher():
    process = start(WRAPPED)
    process.stdin.write(listing("a", "hang"))
    process.stdin.flush()
    wait_until(batches)
    process.kill()
    process.wait()
    wait_until(checkers_are_gone)


def a_missing_checker_is_reported():
    process = start("./no-such-checker")
    reports, err = finish(process, listing("a"))
    assert process.returncode == 3 and reports[0]["verdict"] == "unchecked"
    assert "checker 1 didn't start" in err and "no checker would start" in err


def input_that_cannot_be_read_is_not_taken_for_its_end():
    run = subprocess.run([os.environ["PROGRAM"], WRAPPED], stdin=os.open(".", os.O_RDONLY),
                         capture_output=True, timeout=120)
    assert run.returncode == 3 and b"the input couldn't be read" in run.stderr


many_listings_keep_to_the_limits()
many_rechecks_are_each_finished_once()
the_largest_listing_fills_a_batch_exactly()
a_stalled_reader_holds_up_no_batch()
a_message_cuts_no_verdict_in_a_pipe_that_they_share()
every_line_is_whole_in_one_slowly_read_stream(*os.pipe())
every_line_is_whole_in_one_slowly_read_stream(*os.openpty())
a_signal_loses_no_verdict_that_is_waiting_for_its_reader()
a_second_signal_gives_up_on_a_stalled_reader()
only_the_listing_that_kills_checkers_goes_unchecked()
a_checker_that_closes_its_input_is_replaced_at_once()
an_edit_that_is_read_with_a_verdict_withholds_it()
ctrl_c_spares_the_checkers_until_they_are_done()
no_checker_outlives_a_killed_dispatcher()
a_missing_checker_is_reported()
input_that_cannot_be_read_is_not_taken_for_its_end()
