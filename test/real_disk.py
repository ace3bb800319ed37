#!/usr/bin/env python3
"""Runs the built program, $PROGRAM, on real files. It starts in an empty folder."""
import contextlib
import fcntl
import os
import re
import resource
import shutil
import signal
import subprocess
import time

MIB = 1 << 20

# Modes don't stop root, so root runs the program without the capabilities that override them.
PROGRAM = [os.environ["PROGRAM"]]
if os.geteuid() == 0:
    PROGRAM = ["setpriv", "--bounding-set=-dac_override,-dac_read_search"] + PROGRAM


def run(*arguments, exit_code=0):
    done = subprocess.run(PROGRAM + list(arguments), capture_output=True, text=True)
    assert done.returncode == exit_code, (arguments, done)
    return done.stdout


def write(path, size):
    os.makedirs(os.path.dirname(path), exist_ok=True)
    with open(path, "wb") as file:
        file.write(os.urandom(size))


def du(path):
    return int(subprocess.check_output(["du", "-sxB1", path]).split()[0])


def survey(name, exit_code=0, top="t"):
    run("survey", top, "-o", name, exit_code=exit_code)
    time.sleep(0.02)  # Files that are made after this get a later birth time.


def compare(before, after, *options):
    """Returns each section's lines as {subject: bytes}, having checked that they add up."""
    text = run("compare", before, after, *options)
    print(text[:2000])
    sections = {}
    for line in text.split("\n")[3:]:
        row = re.fullmatch(r"([A-Za-z ]*?) +[-+]?[\d.]+ \w*B +([-+]?[\d,]+) *(.*)", line)
        if row:
            section = sections.setdefault(row[1], {}) if row[1] else section
            section[row[3]] = int(row[2].replace(",", ""))
    apart = ["Moved", "Files grew", "Files shrank"]
    sums = {title: sum(lines.values()) for title, lines in sections.items() if title not in apart}
    if "--in" in options:
        assert sums.pop("Total inside") == sums["Total change"] - sums["Elsewhere"]
    assert sums.pop("Total change") == sum(sums.values())
    return sections


def test_a_week_of_changes():
    write("t/var/log/app/old.log", MIB)
    write("t/tmp/build/a.o", 2 * MIB)
    write("t/home/downloads/films/a.mkv", 9 * MIB)
    write("t/home/videos/b.mkv", MIB)
    survey("mon")
    total_before, build, films = du("t"), du("t/tmp/build"), du("t/home/downloads/films")

    write("t/var/log/app/new.log", 6 * MIB)
    for i in range(30):
        write(f"t/home/cache/{i}/blob", MIB // 8)
    os.rename("t/home/downloads/films", "t/home/videos/films")
    shutil.rmtree("t/tmp/build")
    survey("fri")

    found = compare("mon", "fri")
    assert found["Grew"] == {"var/log/app/": 6 * MIB, "home/cache/ (new)": du("t/home/cache")}
    assert found["Shrank"] == {"tmp/build/ (gone)": -build}
    assert found["Moved"] == {"home/downloads/films/ -> home/videos/films/ (1 file)": films}
    assert found["Total change"] == {"": du("t") - total_before}


def test_growth_comes_before_a_cleanup():
    for i in range(6):
        write(f"t/c{i}/f", 2 * MIB)
    os.mkdir("t/mail")
    survey("mon")
    mail_before = du("t/mail")

    for i in range(6):
        os.remove(f"t/c{i}/f")
    for i in range(16):
        write(f"t/mail/{i}", MIB // 16)
    survey("fri")

    assert "Grew" not in compare("mon", "fri")
    for scope in [[], ["--in", "."]]:
        found = compare("mon", "fri", "--growth-first", "--lines", "3", *scope)
        assert found["Grew"] == {"mail/": du("t/mail") - mail_before}
        assert found["Shrank"] == {"c0/": -2 * MIB, "c1/": -2 * MIB}


def test_looking_inside_a_folder():
    write("t/home/db/dump", 5 * MIB)
    write("t/home/log", MIB)
    write("t/home/cut", 3 * MIB)
    write("t/home/old", 2 * MIB)
    write("t/home/film", 4 * MIB)
    write("t/var/cache", MIB)
    survey("mon")
    total_before, home_before = du("t"), du("t/home")

    os.remove("t/home/db/dump")
    write("t/home/db/dump", 7 * MIB)
    write("t/home/log", 4 * MIB)
    os.rename("t/home/log", "t/home/db/log.1")
    os.truncate("t/home/cut", 0)
    os.rename("t/home/cut", "t/home/short")
    os.remove("t/home/old")
    os.rename("t/home/film", "t/var/film")
    os.remove("t/var/cache")
    write("t/home/dl/iso", 6 * MIB)
    os.link("t/home/dl/iso", "t/home/dl/Iso")
    os.link("t/home/dl/iso", "t/var/a")
    with open("t/home/sparse", "wb") as file:
        file.truncate(1000 * MIB)
    survey("fri")

    found = compare("mon", "fri", "--in", "home")
    assert found["Total inside"] == {"": du("t/home") - home_before + 4 * MIB}
    assert found["Total change"] == {"": du("t") - total_before}
    assert found["Moved"]["home/ -> var/ (1 file)"] == 4 * MIB
    assert list(found["Files grew"].items()) == [
        ("home/dl/Iso (new)", 6 * MIB),
        ("home/db/log.1", 3 * MIB),
        ("home/db/dump (replaced)", 2 * MIB),
    ]
    assert found["Files shrank"] == {"home/cut (earlier name)": -3 * MIB, "home/old (gone)": -2 * MIB}
    assert "Files grew" not in compare("mon", "fri", "--in", os.path.realpath("t/var"))
    with open("fri", "rb") as saved:
        assert b"sparse" not in saved.read()


def test_looking_inside_a_folder_with_an_odd_name():
    os.mkdir(b"\xfe")
    survey("mon", top=b"\xfe")
    write(b"\xfe/-a\n\xff\\/b\t\xfd", MIB)
    survey("fri", top=b"\xfe")
    printed = r"-a\x0a\xff\\/"
    for written in [printed, os.path.realpath(b"\xfe/-a\n\xff\\")]:
        found = compare("mon", "fri", "--in", written)
        assert found["Files grew"] == {printed + r"b\x09\xfd (new)": MIB}
    done = subprocess.run(PROGRAM + ["compare", "mon", "fri", "--in", "a\nb"], capture_output=True)
    assert done.returncode == 1 and done.stdout == b"" and done.stderr.count(b"\n") == 1, done


def test_a_reused_inode_is_not_a_move():
    write("t/a/f", MIB)
    os.mkdir("t/b")
    survey("mon")
    os.remove("t/a/f")
    write("t/b/f", MIB)  # On ext4 this usually gets the same inode.
    survey("fri")
    found = compare("mon", "fri")
    assert found["Grew"] == {"b/": MIB} and found["Shrank"] == {"a/": -MIB} and "Moved" not in found


def test_a_file_that_cannot_be_opened_is_followed():
    write("t/a/f", MIB)
    write(b"t/a/odd\n\xff", MIB)
    write("t/open-at-first", MIB)
    os.chmod("t/a/f", 0)
    os.chmod(b"t/a/odd\n\xff", 0)
    os.symlink("x" * 1000, "t/a/link")  # One this long takes a block.
    link = du("t/a/link")
    os.mkdir("t/b")
    survey("mon")
    os.chmod("t/open-at-first", 0)
    for i, path in enumerate(["t/a/f", b"t/a/odd\n\xff", "t/open-at-first", "t/a/link"]):
        os.rename(path, f"t/b/{i}")
        os.utime(f"t/b/{i}", follow_symlinks=False)
    survey("fri")
    assert compare("mon", "fri") == {
        "Remainder": {"": 0},
        "Total change": {"": 0},
        "Moved": {"a/ -> b/ (3 files)": 2 * MIB + link, "./ -> b/ (1 file)": MIB},
    }


def test_a_lease_does_not_hold_up_a_survey():
    write("t/a/f", MIB)
    survey("mon")
    os.rename("t/a/f", "t/f")
    os.utime("t/f")
    signal.signal(signal.SIGIO, signal.SIG_IGN)  # as if a file server's client had hung
    with open("t/f", "r+b") as file:
        fcntl.fcntl(file, fcntl.F_SETLEASE, fcntl.F_WRLCK)
        start = time.monotonic()
        survey("fri")
        assert time.monotonic() - start < 30  # The kernel ends a lease after 45 s.
    assert compare("mon", "fri")["Moved"] == {"a/ -> ./ (1 file)": MIB}


def survey_with_open_files(limit, name):
    return subprocess.run(
        [os.environ["PROGRAM"], "survey", "t", "-o", name],
        capture_output=True,
        preexec_fn=lambda: resource.setrlimit(resource.RLIMIT_NOFILE, (limit, limit)),
    )


def test_too_few_open_files_for_the_helper():
    os.makedirs("t/a")
    os.symlink("x" * 200, "t/a/link")
    done = survey_with_open_files(14, "mon")
    assert done.returncode == 0 and done.stderr == b"", done
    survey("fri")
    assert compare("mon", "fri") == {"Remainder": {"": 0}, "Total change": {"": 0}}


def test_no_limit_on_open_files_lets_the_helper_cost_a_survey():
    os.makedirs("t/a")
    limits = range(8, 30)
    without_helper = [survey_with_open_files(limit, f"plain-{limit}") for limit in limits]
    for i in range(5):
        os.symlink("x" * 200, f"t/a/{i}")
    for limit, plain in zip(limits, without_helper):
        done = survey_with_open_files(limit, f"linked-{limit}")
        assert done.returncode == plain.returncode, (limit, done)
        assert done.stderr == plain.stderr.replace(b"plain-", b"linked-"), (limit, done)
        assert os.path.exists(f"linked-{limit}") == (done.returncode in [0, 3])
        assert done.returncode != 1 or done.stderr.count(b"\n") == 1, (limit, done)


def only_child_of(pid):
    with open(f"/proc/{pid}/task/{pid}/children") as children:
        return int(children.read())


def survey_while_the_helper_hangs(then):
    """Stops the helper in mid-walk, and calls then(its pid) once the walk is waiting for it.
    Returns how many of the 200 long links that come later are left with no birth time."""
    os.mkdir("bin")
    shutil.copy(os.environ["PROGRAM"], "bin/main")
    shutil.copytree(os.environ["PROGRAM"] + ".foreign", "bin/main.foreign")

    os.makedirs("t/b")
    os.symlink("x" * 200, "t/0")  # The helper answers for this one first.
    for i in range(200):
        os.symlink("x" * 200, f"t/b/{i}")

    # A lease tells us that the walk has begun, and each one holds it up for 100 ms.
    os.mkdir("t/a")
    leased = [open(f"t/a/{i}", "wb") for i in range(20)]
    signal.signal(signal.SIGIO, signal.SIG_IGN)
    signal.pthread_sigmask(signal.SIG_BLOCK, [signal.SIGIO])
    for file in leased:
        fcntl.fcntl(file, fcntl.F_SETLEASE, fcntl.F_WRLCK)
    walk = subprocess.Popen(["bin/main", "survey", "t", "-o", "mon"])
    try:
        assert signal.sigtimedwait([signal.SIGIO], 30)
        helper = only_child_of(only_child_of(walk.pid))
        os.kill(helper, signal.SIGSTOP)
        time.sleep(1)
        for file in leased:
            file.close()
        then(helper)
        assert walk.wait(timeout=50) == 0
    finally:
        walk.kill()
        signal.pthread_sigmask(signal.SIG_UNBLOCK, [signal.SIGIO])

    survey("tue")
    assert compare("mon", "tue") == {"Remainder": {"": 0}, "Total change": {"": 0}}
    for i in range(200):
        os.rename(f"t/b/{i}", f"t/{i}")
        os.utime(f"t/{i}", follow_symlinks=False)
    survey("fri")
    doubt = re.search(r"(\d+) files? or folders? with no birth", run("compare", "mon", "fri"))
    return int(doubt[1]) if doubt else 0


def test_a_helper_that_is_killed_is_started_again():
    assert survey_while_the_helper_hangs(lambda helper: os.kill(helper, signal.SIGKILL)) == 0


def test_a_helper_that_cannot_be_started_again():
    def remove_and_kill(helper):
        shutil.rmtree("bin/main.foreign")
        os.kill(helper, signal.SIGKILL)

    assert survey_while_the_helper_hangs(remove_and_kill) == 200


def test_a_helper_that_never_answers():
    assert survey_while_the_helper_hangs(lambda helper: None) == 200


def test_neither_command_starts_without_the_helper():
    os.mkdir("t")
    survey("mon")
    shutil.copy(os.environ["PROGRAM"], "alone")
    for arguments in [["survey", "t", "-o", "fri"], ["compare", "mon", "mon"]]:
        done = subprocess.run(["./alone"] + arguments, capture_output=True)
        assert done.returncode == 2 and b"alone.foreign" in done.stderr, done
    assert not os.path.exists("fri")


def test_a_top_whose_name_is_not_utf8():
    write(b"\xff/a/f", MIB)
    os.chmod(b"\xff/a/f", 0)
    survey("mon", top=b"\xff")
    os.rename(b"\xff/a/f", b"\xff/f")
    os.utime(b"\xff/f")
    survey("fri", top=b"\xff")
    assert compare("mon", "fri")["Moved"] == {"a/ -> ./ (1 file)": MIB}


def test_unreadable_folders():
    for name in ["shut", "unlisted", "unsearched", "renamed"]:
        write(f"t/{name}/inner/f", MIB)
    hidden = du("t/shut/inner")
    survey("mon")
    os.rename("t/renamed", "t/other")
    modes = {"shut": 0o000, "unlisted": 0o100, "unsearched": 0o400, "other": 0o000}
    try:
        for name, mode in modes.items():
            os.chmod(f"t/{name}", mode)
        survey("fri", exit_code=3)
    finally:
        for name in modes:
            os.chmod(f"t/{name}", 0o700)
    survey("sat")

    found = compare("mon", "fri")
    assert found["Lost from view"] == {f"{n}/ (now: permission denied)": -hidden for n in modes}
    assert "Shrank" not in found and found["Remainder"] == {"": 0}
    found = compare("fri", "sat")
    assert found["Came into view"] == {f"{n}/ (before: permission denied)": hidden for n in modes}
    assert "Grew" not in found


def test_unreadable_folders_are_named():
    write("t/vault/f", MIB)
    write("t/safe/f", MIB)
    os.mkdir("t/home")
    try:
        os.chmod("t/vault", 0)
        os.chmod("t/safe", 0)
        survey("mon", exit_code=3)
        write("t/home/secret/f", MIB)
        os.chmod("t/home/secret", 0)
        os.rename("t/safe", "t/attic")
        survey("fri", exit_code=3)
    finally:
        subprocess.run(["chmod", "-R", "u+rwx", "t"], check=True)
    assert run("compare", "mon", "fri").split("shrinkage or growth.\n")[1] == (
        "  home/secret/ (now: permission denied)\n"
        "  attic/ (still: permission denied)\n"
        "  vault/ (still: permission denied)\n"
    )


def test_links_holes_pipes_and_odd_names():
    write("t/a/f", MIB)
    os.mkdir("t/b")
    survey("mon")
    total_before = du("t")
    os.link("t/a/f", "t/b/f")
    os.symlink("..", "t/b/loop")
    os.mkfifo("t/b/pipe")
    with open("t/b/sparse", "wb") as file:
        file.truncate(1000 * MIB)
    write(b"t/new\nline\xff/f", MIB)
    survey("fri")
    found = compare("mon", "fri")
    assert found["Grew"] == {r"new\x0aline\xff/ (new)": du(b"t/new\nline\xff")}
    assert found["Total change"] == {"": du("t") - total_before} and "Moved" not in found


def test_a_tree_deeper_than_a_path_can_name():
    os.mkdir("t")
    survey("mon")
    folder = os.open("t", os.O_RDONLY)
    for _ in range(3000):
        os.mkdir("d", dir_fd=folder)
        inner = os.open("d", os.O_RDONLY, dir_fd=folder)
        os.close(folder)
        folder = inner
    closed = os.open("closed", os.O_CREAT | os.O_WRONLY, 0, dir_fd=folder)
    os.write(closed, os.urandom(MIB))
    os.close(closed)
    survey("tue")
    os.utime("closed", dir_fd=folder)
    os.close(folder)
    os.rename("t/d", "t/e")
    survey("fri")
    assert sum(compare("mon", "tue")["Total change"].values()) == du("t/e")
    assert compare("tue", "fri")["Moved"] == {"d/ -> e/ (1 file)": du("t/e")}


@contextlib.contextmanager
def working_in(path):
    """Makes that folder and enters it a name at a time, so that its path can be of any length."""
    start = os.getcwd()
    try:
        for name in path.strip("/").split("/"):
            os.makedirs(name, exist_ok=True)
            os.chdir(name)
        yield
    finally:
        os.chdir(start)


LONG_PATH = ("d" * 200 + "/") * 21


def test_a_new_folder_at_a_long_path_is_not_a_deleted_unreadable_one():
    with working_in(f"t/{LONG_PATH}"):
        os.mkdir("locked", 0)
    survey("mon", exit_code=3)
    with working_in(f"t/{LONG_PATH}"):
        os.rmdir("locked")
        write("fresh/f", 50 * MIB)  # On ext4 the folder usually gets the same inode.
        fresh = du("fresh")
    survey("fri")
    found = compare("mon", "fri")
    assert "Moved" not in found and found["Grew"] == {f"{LONG_PATH}fresh/ (new)": fresh}


def test_a_deleted_folder_at_a_long_path_is_not_a_new_unreadable_one():
    with working_in(f"t/{LONG_PATH}"):
        write("old/f", 20 * MIB)
        old = du("old")
    survey("mon")
    with working_in(f"t/{LONG_PATH}"):
        shutil.rmtree("old")
        os.mkdir("secret", 0)
    survey("fri", exit_code=3)
    found = compare("mon", "fri")
    assert "Moved" not in found and found["Shrank"] == {f"{LONG_PATH}old/ (gone)": -old}


def test_a_folder_that_is_renamed_and_locked_at_a_long_path_has_moved():
    with working_in(f"t/{LONG_PATH}"):
        write("old/f", MIB)
        own_blocks = du("old") - MIB
    survey("mon")
    with working_in(f"t/{LONG_PATH}"):
        os.rename("old", "secret")
        os.chmod("secret", 0)
    survey("fri", exit_code=3)
    with working_in(f"t/{LONG_PATH}"):
        os.chmod("secret", 0o700)
    found = compare("mon", "fri")
    assert found["Moved"] == {f"{LONG_PATH}old/ -> {LONG_PATH}secret/ (0 files)": own_blocks}
    assert found["Lost from view"] == {f"{LONG_PATH}secret/ (now: permission denied)": -MIB}


def test_what_is_not_a_survey_is_refused_before_it_ends():
    os.mkdir("t")
    survey("mon")
    os.mkfifo("endless")
    with open("endless", "r+b", buffering=0) as pipe:
        for operands in [["mon", "endless"], ["endless", "mon"]]:
            pipe.write(bytes(100))
            done = subprocess.run(PROGRAM + ["compare"] + operands, capture_output=True, timeout=30)
            assert done.returncode == 1, done
            assert done.stderr == b"spacewent: \"endless\": it isn't a survey\n"


def test_output_to_a_full_disk_is_a_plain_failure():
    os.mkdir("t")
    with open("/dev/full", "w") as full:
        for arguments in [["survey", "t", "-o", "mon"], ["compare", "mon", "mon"]]:
            done = subprocess.run(PROGRAM + arguments, stdout=full, stderr=subprocess.PIPE)
            assert done.returncode == 1, done
            assert done.stderr == b'spacewent: "standard output": the disk is full\n'


def test_a_large_tree_makes_a_compact_survey():
    for i in range(1000):
        os.makedirs(f"t/old/{i // 30}/{i}")
        for j in range(50):
            open(f"t/old/{i // 30}/{i}/file-{j}", "w").close()
    survey("mon")
    assert os.path.getsize("mon") < 20 * 50_000
    os.rename("t/old", "t/new")
    survey("fri")
    found = compare("mon", "fri")
    assert found["Moved"] == {"old/ -> new/ (50,000 files)": du("t/new")} and "Grew" not in found


for name, test in list(globals().items()):
    if name.startswith("test_"):
        print(name)
        os.mkdir(name)
        os.chdir(name)
        try:
            test()
        finally:
            os.chdir("..")
            subprocess.run(["rm", "-rf", name], check=True)
