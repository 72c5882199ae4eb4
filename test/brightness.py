"""Judges whether every byte that the program wrote to a terminal was dim.

It shares nothing with the program's filter. It takes the terminal's own colors to be bright, and
refuses any sequence that it doesn't know.
"""
import re

TOKEN = re.compile(r"\x1b\[([0-?]*)([@-~])|\x1b\](.*?)\x1b\\|(.)", re.S)
DIM = re.compile(r"0;31;40;38;5;(16|52|88);48;5;(16|52|88)")
MODES = {"?7", "?2004", "?2026", "?1049"}
LIGHTS_ON = "\x1b]110\x1b\\\x1b]111\x1b\\\x1b]112\x1b\\\x1b[0m\x1b[?25h\x1b[J"


def check_dark(output):
    """Checks that all that's drawn is dim.

    From the first blackout on, so is anything that the runtime might print between two sequences.
    """
    is_dim, has_cursor, is_blacked_out = False, True, False
    for token in TOKEN.finditer(output):
        parameters, command, setting, char = token.groups()
        where = repr(output[max(token.start() - 60, 0) : token.end()])
        if setting is not None:
            assert re.fullmatch(r"1[012];#(00|5f|87)0000", setting), where
        elif command == "m":
            is_dim = DIM.fullmatch(parameters) is not None
        elif command in ("h", "l") and parameters == "?25":
            has_cursor = command == "h"
        elif command in ("h", "l"):
            assert parameters in MODES, where
        else:
            assert is_dim and not has_cursor, where
            assert command in "HJK@" if command else char in "\r\n█▀▄…" or " " <= char <= "~", where
            is_blacked_out = is_blacked_out or command == "J"
        assert not is_blacked_out or is_dim and not has_cursor, where
