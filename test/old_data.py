#!/usr/bin/env python3
"""Starts the built server on data from the last build that had no disputes or rule about mailboxes.

Eve+1, eve+2 and Ann each have a decided case there, filed in the same week, and eve+3 is invited.
A scene couldn't sign them in, since it doesn't use real password hashes.
"""
import shutil
from pathlib import Path
from urllib.error import HTTPError

from built_server import PASSWORD, join, new_client, play, sign_in, wait_for_log


def check():
    admin, visitor = sign_in("admin"), new_client()
    for name in ["eve+1", "eve+2"]:
        assert len(sign_in(name)("my_cases/list")) == 1

    [queue] = visitor("queues/overview")[0]["queues"]
    [pile] = queue["piles"]
    assert pile["decided"] == 3 and queue["front"] == pile["week"] and queue["disputed"] == []
    admin("disputes/mark", permit_id=queue["permit"]["id"], week=pile["week"])
    assert "front" not in visitor("queues/one", permit_id=queue["permit"]["id"])

    try:
        join("eve")
    except HTTPError as refusal:
        assert "That mailbox already has an account" in refusal.read().decode()
    else:
        raise AssertionError("an older mailbox got another account")

    admin("people/invite", name="Eve", email="eve+3@example.com", role="applicant")
    visitor("reset/set_password", code=wait_for_log(r"reset#([\w-]+)")[1], password=PASSWORD)
    assert sign_in("eve+3")("account/my_name") == "Eve"


shutil.copytree(Path(__file__).parent / "before_disputes", "data")
play(check)
