#!/usr/bin/env python3
"""Starts the built server on data that an earlier release saved, and reads it back.

Commit 612ed63 wrote data/earlier_release.zip. It has the sample cannery with its shipments. Ann then
corrected B-4, Birch Grocers and D-42, and removed the shipment 4000-4399. The manager published
D-41, and Ann called Alder Market and took back 2100-2299.
"""
import os
import sys
import tempfile
from pathlib import Path
from zipfile import ZipFile

sys.dont_write_bytecode = True
from large_cannery import call, sign_in, with_server


def story(versions, detail_of):
    return [(it["author"], it["kind"], it["reason"], detail_of(it["details"])) for it in versions]


def check_histories():
    shipment, delivery, store, batch = (it["id"] for it in call("desk/latest_corrections"))
    assert story(call("batch_history/versions", id=batch), lambda it: it["sheet"]["was_cleaned"]) == [
        ("Ann", "recorded", "", True),
        ("Ann", "corrected", "Checked against the log", False),
    ]
    assert story(call("stores/versions", id=store), lambda it: it["contact"]) == [
        ("Ann", "recorded", "", "Bea, 555-0102"),
        ("Ann", "corrected", "Bea has left", "Bo, 555-0199"),
    ]
    cans = {"first": 4000, "last": 4399}
    assert story(call("shipment_lists/history", id=shipment)["versions"], lambda it: it["details"]["cans"]) == [
        ("Ann", "recorded", "", cans),
        ("Ann", "removed", "Entered twice", cans),
    ]
    [correction] = call("delivery_history/corrections", id=delivery)
    assert (correction["author"], correction["reason"]) == ("Ann", "Misread the note")
    assert (correction["before"]["supplier"], correction["after"]["supplier"]) == ("Ash Farm", "Hill Farm")


def check_recall():
    [notice] = call("shoppers/notices")
    assert notice["version"] == 1 and call("recalls/of_delivery", id=notice["id"])["stage"] == "published"
    verdicts = [call("shoppers/check", typed=can)["verdict"] for can in ["2250", "3000", "5500"]]
    assert verdicts == ["recalled", "clear", "unknown"]
    assert call("desk/progress") == [{"id": notice["id"], "to_call": 1, "shipped": 1100, "back": 200}]


def read_back():
    sign_in()
    check_histories()
    check_recall()


with tempfile.TemporaryDirectory() as folder:
    ZipFile(Path(__file__).parent / "data" / "earlier_release.zip").extractall(folder)
    os.environ["DATA"] = folder
    with_server(read_back)
