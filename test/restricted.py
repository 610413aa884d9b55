"""`restricted.py HOW PROGRAM...` gives up one of this process's rights, and runs the program.

It needs no privilege, and affects only the program and its descendants.
"""
import ctypes
import errno
import os
import platform
import signal
import struct
import sys

UNSUPPORTED = 77

libc = ctypes.CDLL(None, use_errno=True)


def call(function, *arguments):
    """Calls the C library, passing each number as a whole word."""
    result = function(*(ctypes.c_long(a) if isinstance(a, int) else a for a in arguments))
    if result < 0:
        raise OSError(ctypes.get_errno(), os.strerror(ctypes.get_errno()))
    return result


def drop_signal(number, error):
    """Has seccomp answer each attempt to send this signal with an errno. 0 looks like success."""
    kill = {"x86_64": 62, "aarch64": 129}.get(platform.machine()) or sys.exit(UNSUPPORTED)
    pidfd_send_signal = 424
    load, jump_if, give = 0x20, 0x15, 0x06
    allow, fail_with = 0x7FFF0000, 0x00050000
    steps = [
        (load, 0, 0, 0),  # the system call's number
        (jump_if, 1, 0, kill),
        (jump_if, 0, 3, pidfd_send_signal),
        (load, 0, 0, 24),  # its second argument
        (jump_if, 0, 1, number),
        (give, 0, 0, fail_with | error),
        (give, 0, 0, allow),
    ]
    code = ctypes.create_string_buffer(b"".join(struct.pack("HBBI", *step) for step in steps))
    set_seccomp, filter_mode = 22, 2
    program = struct.pack("HP", len(steps), ctypes.addressof(code))
    call(libc.prctl, set_seccomp, filter_mode, program)


def hide_others():
    """Has Landlock deny reading any file in /proc but this process's own."""
    create_ruleset, add_rule, restrict_self = 444, 445, 446
    read_file, path_beneath = 4, 1
    ruleset = call(libc.syscall, create_ruleset, struct.pack("Q", read_file), 8, 0)
    # A rule is for one inode, and /proc may make a new one unless this is kept open.
    os.set_inheritable(os.open("/proc/self", os.O_PATH), True)
    for name in {*os.listdir("/"), "proc/self"} - {"proc"}:
        if os.path.isdir(f"/{name}"):
            rule = struct.pack("=Qi", read_file, os.open(f"/{name}", os.O_PATH))
            call(libc.syscall, add_rule, ruleset, path_beneath, rule, 0)
    call(libc.syscall, restrict_self, ruleset, 0)


def refuse_signals():
    drop_signal(signal.SIGSTOP, errno.EPERM)
    drop_signal(signal.SIGKILL, errno.EPERM)


RESTRICTIONS = {
    "refused-signals": refuse_signals,
    "lost-kills": lambda: drop_signal(signal.SIGKILL, 0),
    "hidden-processes": hide_others,
}

if __name__ == "__main__":
    set_no_new_privileges = 38
    try:
        call(libc.prctl, set_no_new_privileges, 1, 0, 0, 0)
        RESTRICTIONS[sys.argv[1]]()
    except OSError:
        sys.exit(UNSUPPORTED)
    os.execvp(sys.argv[2], sys.argv[2:])
