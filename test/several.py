#!/usr/bin/env python3
"""Gives the built program several real files in one run."""
import os
import random
import re
import resource
import struct
import subprocess

from harness import PROGRAM, inspect, run_checks, save

rng = random.Random(1)
PASSED_288 = "passed at 1,152 B (288 words). Skipped for lack of data: 363 tests."
PASSED_512 = "passed at 2 KiB (512 words). Skipped for lack of data: 264 tests."


def spoiled(count, spoil):
    return struct.pack(f"<{count}I", *(spoil(rng.getrandbits(32), i) for i in range(count)))


def positions_in(lists):
    ranges = [item.split("-") for text in lists for item in text.split(", ")]
    return sorted({bit for ends in ranges for bit in range(int(ends[0]), int(ends[-1]) + 1)})


def lines_match_reports():
    """Each file's line says what its own report would, at its share of the odds."""
    def faint(word, _):
        """Every bit is 1 about 53% of the time, so the pooled tests fail first."""
        extra = [rng.getrandbits(32) for _ in range(4)]
        return word | (extra[0] & extra[1] & extra[2] & extra[3])

    contents = [
        rng.randbytes(5 << 20),  # This is long enough to be split among the cores.
        b"",
        spoiled(5000, lambda word, i: word | 8 if i < 600 else word & ~(1 << 20)),
        rng.randbytes(1023),
        spoiled(20_000, faint),
        rng.randbytes(4097),
        rng.randbytes(1 << 18) * 20,
        rng.randbytes(300_001),
    ]
    names = [save(f"mixed/{index}.bin", data) for index, data in enumerate(contents)] * 2
    for options in ([], ["-k"], ["-n", "8K", "--lag", "900"], ["-kw", "16", "--bits", "1-4,9"]):
        code, report = inspect(*options, *names)
        lines, failed = report.splitlines()[2:], 0
        for name, line in zip(names, lines):
            own_code, own = inspect(*options, "--odds", str(1000 * len(names)), name)
            rows = re.findall(r"^ +([\d,]+ \w*B) ", own, re.M)
            length = re.search(r"first appears at (.*) \(", own)[1] if own_code == 1 else rows[-1]
            word = {0: "passed", 1: "failed", 3: "too little"}[own_code]
            involved = [positions_in(re.findall(r"involved: (.*)", text)) for text in (line, own)]
            assert line.startswith(f"{name}: {word} at {length} ("), (line, own)
            assert involved[0] == involved[1], (line, own)
            skipped = [re.findall(r"lack of data: (.*) tests", text) for text in (line, own)]
            assert skipped[0] == (skipped[1] if own_code == 0 else []), (line, own)
            failed += own_code == 1
        assert lines[len(names):] == ["", f"FAILED: trouble in {failed} of 16 files."], report
        assert code == 1


def many_files_pass():
    """There are more files, and folders, than can be open at once."""
    def limit_open_files():
        resource.setrlimit(resource.RLIMIT_NOFILE, (64, 64))

    names = [save(f"seed{seed}/out.bin", rng.randbytes(2048)) for seed in range(1200)]
    code, report = inspect(*names, preexec_fn=limit_open_files)
    lines = [f"{name}: {PASSED_512}" for name in names]
    assert report.splitlines()[2:] == lines + ["", "PASSED: no trouble in 1,200 files."], report
    assert code == 0

    # At these odds, some good files fail when they're alone. Runs of 400 mustn't fail more often.
    assert any(inspect("--odds", "2", name)[0] == 1 for name in names[:400])
    assert sum(inspect("--odds", "2", *names[start::3])[0] for start in range(3)) <= 1


def names_are_as_given():
    names = [save(name, rng.randbytes(1152)) for name in ("./a", 'b "c"', "é", "\udcff", "-k")]
    report = inspect("--", *names)[1]
    assert report.splitlines()[2:-2] == [f"{name}: {PASSED_288}" for name in names]


def no_name_has_a_control_character():
    """Tries every byte that a name can hold, on each kind of line and in an error's message."""
    shown = {byte: f"\\x{byte:02x}" for byte in [*range(32), 127]}
    raw = [b"a%cb" % byte for byte in range(1, 256) if byte != ord("/")]
    names = [os.fsdecode(name) for name in raw] + ["\x85\u2028\U0010fe0a\U0010feff", "\\x0a\r\n"]
    for data, rest in [
        (rng.randbytes(1152), PASSED_288),
        (bytes(2048), "failed at 2 KiB (512 words). Bit positions involved: 0-31"),
        (b"", "too little at 0 B (0 words)."),
    ]:
        report = inspect(*(save(name, data) for name in names))[1]
        lines = [f"{name.translate(shown)}: {rest}" for name in names]
        assert report.split("\n")[2:-3] == lines, report

    missing = "".join(map(chr, range(1, 32))) + "\x7f"
    error = subprocess.run([PROGRAM, missing], capture_output=True).stderr.decode()
    assert error.endswith("\n") and not any(ord(char) in shown for char in error[:-1]), error


def each_file_waits_its_turn():
    """A line is written as soon as its file is finished, and a later file needn't exist by then."""
    os.mkfifo("pipe")
    command = [PROGRAM, save("first", rng.randbytes(1152)), "pipe", "late", ".", "first"]
    run = subprocess.Popen(command, stdout=subprocess.PIPE, stderr=subprocess.PIPE, bufsize=0)
    assert [run.stdout.readline() for _ in range(3)][2] == f"first: {PASSED_288}\n".encode()
    save("late", bytes(4))
    save("pipe", rng.randbytes(2048))
    rest, error = run.communicate(timeout=60)
    assert rest == f"pipe: {PASSED_512}\nlate: too little at 4 B (1 word).\n".encode(), rest
    assert (run.returncode, error) == (2, b'bit-inspector: ".": it\'s a folder\n'), error


def a_failed_run_ends():
    """After a failure, a later input is cut off if it might never end, and only then."""
    def lines(*arguments, **settings):
        code, report = inspect("--odds", "1000000000000", *arguments, **settings)
        assert code == 1, report
        return [line.split(". ")[0].rstrip(".") for line in report.splitlines()[2:-2]]

    good = rng.randbytes(1 << 20)
    save("good", good)
    save("bad", bytes(2048))
    save("late", good[:2048] + bytes(2048))
    bad, whole = "bad: failed at 2 KiB (512 words)", "passed at 1 MiB (262,144 words)"
    cut_off = "/dev/urandom: too little at 512 KiB (131,072 words)"
    assert lines("bad", "/dev/urandom") == [bad, cut_off]
    assert lines("bad", "good", "late", "/dev/urandom", "/dev/zero", "/dev/urandom") == [
        bad,
        f"good: {whole}",
        "late: failed at 4 KiB (1,024 words)",
        cut_off,
        "/dev/zero: failed at 2 KiB (512 words)",
        cut_off,
    ]

    assert lines("-n", "1M", "bad", "/dev/urandom") == [bad, f"/dev/urandom: {whole}"]
    assert lines("-k", "bad", "/dev/stdin", input=good) == [bad, f"/dev/stdin: {whole}"]
    assert lines("/dev/stdin", "bad", input=good) == [f"/dev/stdin: {whole}", bad]
    short = "/dev/stdin: passed at 4 KiB (1,024 words)"
    assert lines("bad", "/dev/stdin", input=good[:4096]) == [bad, short]


def a_file_after_a_cut_off_can_pass():
    bad = save("bad.bin", bytes(byte & ~4 for byte in rng.randbytes(512)))
    good = save("good.bin", rng.randbytes(300))
    options = ["-w", "8", "--bits", "0-5", "--odds", "1000000000000"]
    assert inspect(*options, bad, "/dev/urandom", good) == (1, """\
Testing bits 0-5 of 8-bit words by 54 measures. A good generator fails at most 1 run in 1,000,000,000,000.

bad.bin: failed at 512 B (512 words). Bit positions involved: 2
/dev/urandom: too little at 128 KiB (131,072 words).
good.bin: passed at 300 B (300 words). Skipped for lack of data: 77 tests.

FAILED: trouble in 1 of 3 files.
""")


run_checks(
    lines_match_reports,
    many_files_pass,
    names_are_as_given,
    no_name_has_a_control_character,
    each_file_waits_its_turn,
    a_failed_run_ends,
    a_file_after_a_cut_off_can_pass,
)
