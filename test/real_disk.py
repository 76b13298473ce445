#!/usr/bin/env python3
"""Runs the built program on a real disk, for what a simulated one can't show."""
import contextlib
import ctypes
import os
import resource
import socket
import struct
import subprocess
import threading

PROGRAM = os.environ["PROGRAM"]


def run(*arguments, **options):
    return subprocess.run([PROGRAM, *arguments], check=True, stdout=subprocess.PIPE, **options).stdout


def refusal(*arguments):
    """Returns the message of a run that has to print nothing and exit with 2."""
    result = subprocess.run([PROGRAM, *arguments], capture_output=True)
    assert (result.returncode, result.stdout) == (2, b""), result
    return result.stderr


def survey(root, nodes, *flags, **options):
    """Returns each share's two boundaries."""
    lines = run("survey", root, "--nodes", str(nodes), *flags, **options).splitlines()
    rows = [line for line in lines if not line.startswith(b"#")][1:]
    return [row.split(b"\t")[1:3] for row in rows]


def list_at_once(root, plan, *flags, **options):
    """Lists every share at the same time, as nodes would, and joins the lists in order."""
    commands = [[PROGRAM, "list", root, *bounds, "-0", *flags] for bounds in plan]
    nodes = [subprocess.Popen(command, stdout=subprocess.PIPE, **options) for command in commands]
    output = b"".join(node.communicate()[0] for node in nodes)
    assert [node.returncode for node in nodes] == [0] * len(plan)
    return output.split(b"\0")[:-1]


def in_order(paths):
    return sorted(paths, key=lambda path: path.split(b"/"))


def find(root, *tests):
    return in_order(subprocess.check_output(["find", root, *tests, "-print0"]).split(b"\0")[:-1])


def touch(path):
    os.makedirs(os.path.dirname(path), exist_ok=True)
    open(path, "wb").close()


def test_every_byte_in_a_name_and_a_boundary():
    for byte in set(range(1, 256)) - {ord("/")}:
        touch(b"bytes/a%c/%cz" % (byte, byte))
    for name in ["a/z", "end", "-n", "%41", "\u00e9", "e\u0301", "\U0010fe80", "x" * 255]:
        touch(b"bytes/" + name.encode())
    os.symlink("..", "bytes/loop")
    os.symlink("nowhere", "bytes/dangling")
    os.mkfifo("bytes/pipe")

    plan = survey("bytes", 100)
    for language in ["C", "C.UTF-8", "sv_SE.UTF-8"]:
        env = {**os.environ, "LC_ALL": language}
        assert survey("bytes", 100, env=env) == plan
        assert list_at_once("bytes", plan, env=env) == find("bytes")

    run("survey", "bytes", "--nodes", "999", "--out", "plan")
    paths = [b"." + path[len("bytes"):] for path in find("bytes")]
    assert run("owner", "plan", *paths).split() == [b"%d" % (k + 1) for k in range(len(paths))]


def test_a_boundary_that_is_given_as_raw_bytes():
    names = [b"a", b"\x80", "\u00e9".encode(), b"\xe9", "\U0010fe80".encode(), b"\xff"]
    paths = [b"raw/" + name for name in names]
    for path in paths:
        touch(path)
    for k, name in enumerate(names):
        assert list_at_once("raw", [[b"./" + name, "end"]]) == paths[k:], name


def test_a_spare_node_takes_over_at_any_path_that_was_printed():
    root = b"spare\xff"
    for byte in set(range(1, 256)) - {ord("/")}:
        touch(b"%s/a%c/\x01" % (root, byte))
    for name in ["a/z", "%41", "\u00e9", "\U0010fe80"]:
        touch(root + b"/" + name.encode())
    os.symlink("a", root + b"/link")

    paths = find(root)
    for k, done in enumerate(paths):
        assert list_at_once(root, [[".", "end"]], "--after", done) == paths[k + 1:], done
    left = paths[paths.index(root + b"/link") + 1:]
    assert list_at_once(root, survey(root, 3), "--after", root + b"/link/b") == left


def test_the_path_in_a_refusal_redoes_the_observation():
    names = [b"a%c" % byte for byte in range(1, 256) if byte != ord("/")]
    names += [name.encode() for name in ["%41", "\u00e9", "\u202e", "\U0010fe80", "PATH: x"]]
    for name in names:
        for file in [b".observation", b"in/1", b"in/2"]:
            touch(b"redo \xff/%s/%s" % (name, file))

    cases = [(root, root + name) for root in [b"redo \xff/", b"./redo \xff//"] for name in names]
    cases += [(folder, folder) for _, folder in cases[:len(names)]]
    for root, folder in cases:
        command = ["list", root, ".", "end", "-0"]
        paths = run(*command).split(b"\0")
        advised = refusal(*command, "--after", folder + b"/in/1").partition(b"PATH: ")[2]
        assert advised == folder + b"\n", (folder, advised)
        assert run(*command, "--after", advised[:-1]).split(b"\0") == paths[paths.index(folder) + 1:]


def test_every_byte_in_a_pattern():
    names = [b"a%c" % byte for byte in range(1, 256) if byte != ord("/")]
    for name in names:
        touch(b"matched/%s/file" % name)
    observed, excluded = names[::3], names[1::3]
    flags = []
    for flag, chosen in [("--observation", observed), ("--exclude", excluded)]:
        for name in chosen:
            flags += [flag, b"?\\" + name[1:]]

    expected = [[b"matched"]]
    for name in names:
        folder, file = b"matched/" + name, b"matched/%s/file" % name
        if name not in excluded:
            expected += [[folder, file]] if name in observed else [[folder], [file]]
    run("survey", "matched", "--nodes", "999", "--out", "matched.plan", *flags)
    for share, paths in enumerate([*expected, []], start=1):
        assert run("paths", "matched", "matched.plan", str(share), "-0").split(b"\0")[:-1] == paths


def test_a_root_that_is_a_link_and_a_marker_that_is_not_text():
    for name in [b"obs/\xfe", b"obs/a", b"z"]:
        touch(b"target/" + name)
    os.symlink("target", b"root\xff")

    plan = survey(b"root\xff", 3, "--marker", b"\xfe")
    assert [start for start, _ in plan] == [b".", b"./obs", b"./z"], plan
    assert list_at_once(b"root\xff/", plan, "--marker", b"\xfe") == find(b"root\xff/")
    refusal("list", b"root\xff", "./obs/a", "end", "--marker", b"\xfe")


@contextlib.contextmanager
def nested_folders(root, name, depth):
    os.mkdir(root)
    folder = os.open(root, os.O_RDONLY)
    for _ in range(depth):
        os.mkdir(name, dir_fd=folder)
        below = os.open(name, os.O_RDONLY, dir_fd=folder)
        os.close(folder)
        folder = below
    os.close(folder)
    try:
        yield
    finally:
        subprocess.run(["rm", "-rf", root], check=True)


def test_paths_longer_than_the_system_allows():
    with nested_folders("deep", "d" * 50, 300):
        assert list_at_once("deep", survey("deep", 4)) == find("deep")
        done, *left = find("deep")[200:]
        assert list_at_once("deep", survey("deep", 4), "--after", done) == left


def test_a_boundary_longer_than_an_argument_may_be():
    with nested_folders("deeper", b"\xff" * 255, 400):
        run("survey", "deeper", "--nodes", "4", "--out", "deeper.plan")
        assert len(run("bounds", "deeper.plan", "4")) > 128 * 1024
        shares = [run("paths", "deeper", "deeper.plan", share) for share in "1234"]
        assert b"".join(shares).splitlines() == find("deeper")


def opened_by(arguments, folders):
    """Asks the kernel, through inotify, which of the folders and their entries a command opens."""
    libc = ctypes.CDLL(None)
    events, in_open = libc.inotify_init1(os.O_NONBLOCK), 0x20
    watched = {libc.inotify_add_watch(events, folder.encode(), in_open): folder for folder in folders}
    assert min(watched) >= 0

    run(*arguments)
    with open(events, "rb", buffering=0) as queue:
        data, opened = queue.read(65536), set()
    while data:
        watch, _, _, size = struct.unpack_from("iIII", data)
        opened.add((watched[watch], data[16:16 + size].rstrip(b"\0")))
        data = data[16 + size:]
    return opened


def test_a_node_opens_only_its_own_folders():
    folders = ["own/%s/%s" % (top, sub) for top in "abc" for sub in "xyz"]
    for folder in folders:
        touch(folder + "/file")

    opened = opened_by(["list", "own", "./a/z/file", "./b/y"], folders)
    assert opened == {("own/a/z", b""), ("own/b/x", b"")}, opened
    for boundary in [".", "./a/z/file", "end"]:
        assert opened_by(["list", "own", boundary, boundary], ["own", *folders]) == set()


def test_a_spare_node_opens_only_the_folders_that_are_left():
    folders = ["left/" + name for name in "abcde"]
    for folder in folders:
        touch(folder + "/file")

    for done, expected in [("a", "bcd"), ("c", "cd"), ("e", "")]:
        opened = opened_by(["list", "left", "./b", "./e", "--after", "left/%s/file" % done], folders)
        assert opened == {("left/" + name, b"") for name in expected}, (done, opened)


def test_no_command_opens_an_excluded_folder():
    folders = ["shut/a/old", "shut/a/old/in", "shut/old"]
    for folder in folders:
        touch(folder + "/file")

    for arguments in [
        ["survey", "shut", "--nodes", "1", "--out", "shut.plan", "--exclude", "o*"],
        ["paths", "shut", "shut.plan", "1"],
        ["list", "shut", "./a/old/in/file", "./old/file", "--exclude", "o*"],
        ["paths", "shut", "shut.plan", "1", "--after", "shut/a/old"],
        ["paths", "shut", "shut.plan", "1", "--after", "shut/a/old/in/file"],
    ]:
        assert opened_by(arguments, folders) == set(), arguments
    assert opened_by(["list", "shut", ".", "end"], folders) == {
        *((folder, b"") for folder in folders),
        ("shut/a/old", b"in"),
    }


@contextlib.contextmanager
def repeating(change):
    """Makes the change over and over in another thread, until the block ends."""
    done = threading.Event()

    def repeat():
        while not done.is_set():
            change()

    thread = threading.Thread(target=repeat)
    thread.start()
    try:
        yield
    finally:
        done.set()
        thread.join()


def test_a_tree_that_others_keep_changing():
    for k in range(200):
        touch("busy/%03d/kept" % k)
    kept = find("busy")

    def churn():
        for k in range(200):
            touch("busy/%03d/temp/file" % k)
        for k in range(200):
            os.remove("busy/%03d/temp/file" % k)
            os.rmdir("busy/%03d/temp" % k)

    with repeating(churn):
        for _ in range(20):
            listed = list_at_once("busy", survey("busy", 7))
            assert listed == in_order(set(listed))
            assert [path for path in listed if b"/temp" not in path] == kept


def test_folders_that_keep_changing_places_with_links():
    touch("elsewhere/secret")
    pairs = [(b"swapped/%02da" % k, b"swapped/%02db" % k) for k in range(50)]
    for folder, link in pairs:
        touch(folder + b"/file")
        os.symlink("../elsewhere", link)
    libc, at_cwd, exchange = ctypes.CDLL(None), -100, 2

    def swap():
        for one, other in pairs:
            libc.renameat2(at_cwd, one, at_cwd, other, exchange)

    with repeating(swap):
        for _ in range(500):
            assert b"secret" not in run("list", "swapped", ".", "end")


def make_socket(path):
    with socket.socket(socket.AF_UNIX) as unix:
        unix.bind(path)


ENTRY_KINDS = {
    "file": touch,
    "folder": os.mkdir,
    "link": lambda path: os.symlink(".", path),
    "dangling": lambda path: os.symlink("nowhere", path),
    "pipe": os.mkfifo,
    "socket": make_socket,
}


def test_a_marked_folder_is_never_split():
    for kind, make_marker in ENTRY_KINDS.items():
        for name in ["!before", "in/deep", "last"]:
            touch("marked/%s/%s" % (kind, name))
        make_marker("marked/%s/.observation" % kind)

    # With more nodes than entries, there's a boundary in every place where one is allowed.
    plan = survey("marked", 50)
    run("survey", "marked", "--nodes", "50", "--out", "marked.plan")
    starts = [start.decode() for start, _ in plan if start != b"end"]
    assert starts == ["."] + ["./" + kind for kind in sorted(ENTRY_KINDS)], starts

    for share, kind in enumerate(sorted(ENTRY_KINDS), start=2):
        touch("marked/%s/zz/later" % kind)
        assert list_at_once("marked", [plan[share - 1]]) == find("marked/" + kind)
        owners = run("owner", "marked.plan", kind, kind + "/!", kind + "/in/new", kind + "/~")
        assert owners.split() == [b"%d" % share] * 4


def test_a_folder_that_is_marked_after_the_survey():
    for kind, make_marker in ENTRY_KINDS.items():
        root = "late-" + kind
        for name in ["a", "b", "c", "d"]:
            touch("%s/obs/%s" % (root, name))
        plan = survey(root, 2)
        assert plan == [[b".", b"./obs/b"], [b"./obs/b", b"end"]], plan

        make_marker(root + "/obs/.observation")
        for bounds in plan:
            assert b"inside the observation ./obs," in refusal("list", root, *bounds), (kind, bounds)


def test_a_disk_that_is_not_mounted():
    for name in "abc":
        touch("mounted/" + name)
    run("survey", "mounted", "--nodes", "3", "--out", "mounted.plan")
    root = "mount point/" * 300 + "mnt"
    os.makedirs(root)
    for share in "123":
        assert root.encode() + b" is empty" in refusal("paths", root, "mounted.plan", share)


def test_files_leaves_out_folders_and_nothing_else():
    touch("kinds/full/file")
    for kind, make in ENTRY_KINDS.items():
        make("kinds/" + kind)
    assert list_at_once("kinds", survey("kinds", 3), "--files") == find("kinds", "!", "-type", "d")


def test_a_folder_that_cannot_be_opened():
    """No mode keeps root out of a folder, so this one is deeper than the limit on open files."""
    touch("nested/" + ("d" * 39 + "/") * 100 + "file")
    touch("nested/z")

    def run_with_few_files(*arguments):
        result = subprocess.run(
            [PROGRAM, *arguments],
            capture_output=True,
            preexec_fn=lambda: resource.setrlimit(resource.RLIMIT_NOFILE, (64, 64)),
        )
        assert b"/%s: too many files are open" % (b"d" * 39) in result.stderr, result
        return result.returncode, result.stdout

    assert run_with_few_files("list", "nested", ".", "end", "--files") == (1, b"nested/z\n")
    assert run_with_few_files("survey", "nested", "--nodes", "2") == (2, b"")


def test_lost_output_is_a_failure():
    touch("small/file")
    for arguments in [["list", "small", ".", "end"], ["survey", "small", "-n", "2"]]:
        with open("/dev/full", "wb") as full:
            result = subprocess.run([PROGRAM, *arguments], stdout=full, stderr=subprocess.PIPE)
        assert result.returncode == 2 and result.stderr, result


for name, test in list(globals().items()):
    if name.startswith("test_"):
        test()
