#!/usr/bin/env python3
"""Sends the built server a DELETE whose body comes in chunks, which a scene can't."""
from served import get, post, send, server

with server():
    post("/stations", code="FURI", name="Furi")
    try:
        send("DELETE", "/stations/FURI", iter([b"{}"]))
    except AssertionError as refusal:
        assert "got 400" in str(refusal)
    assert len(get("/stations")["items"]) == 1

    send("DELETE", "/stations/FURI", iter([]))
    assert get("/stations")["items"] == []
