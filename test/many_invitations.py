#!/usr/bin/env python3
"""Checks that an admin can't keep from being disabled by sending a great many invitations."""
import time

from built_server import PASSWORD, new_client, play, sign_in, wait_for_log

INVITATIONS = 2000


def check():
    admin = sign_in("admin")
    admin("people/invite", name="Rex", email="rex@example.com", role="admin")
    new_client()("reset/set_password", code=wait_for_log(r"reset#([\w-]+)")[1], password=PASSWORD)
    rex = sign_in("rex")
    for number in range(INVITATIONS):
        rex("people/invite", name="Spare", email=f"spare{number}@example.org", role="admin")
    assert len(admin("people/list")) == INVITATIONS + 2

    started = time.monotonic()
    admin("people/set_disabled", email="rex@example.com", is_disabled=True)
    print(f"Withdrawing {INVITATIONS} invitations took {(time.monotonic() - started) * 1000:.0f} ms.")
    assert [it["email"] for it in admin("people/list")] == ["admin@example.com", "rex@example.com"]


play(check)
