#!/usr/bin/env python3
"""Starts the built server on data that was saved before an invitation had a sender. Admin and Bea are
admins, and Fay hasn't accepted. Her link has expired by now, so src/invitations.tests tries those."""
from support.server import Person, old_data, server

SETTINGS, admin = old_data("before_senders"), Person("Admin")


def still_invited():
    return [it["name"] for it in admin.call("people/list") if it["is_invited"]]


with server(SETTINGS):
    admin.sign_in()
    assert still_invited() == ["Fay"]
    told = admin.call("people/set_disabled", id=admin.id_of(Person("Bea")), is_disabled=True)
    assert told == [{"name": "Fay", "email": "fay@example.com"}]

with server(SETTINGS):
    assert still_invited() == []
