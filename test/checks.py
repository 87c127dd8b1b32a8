"""Compares parts of the server's replies with the model's year."""
from datetime import datetime, timedelta

from bill_model import expected_parts
from model_year import HALF_HOUR, START


def check_bill(bill, plan, month, readings):
    parts = {
        (part["kind"], part.get("name")): (part["quantity"], part["rate"], part["cents"])
        for part in bill["parts"]
    }
    assert (bill["plan"], bill["month"]) == (plan["name"], month), bill
    assert len(parts) == len(bill["parts"]), bill
    assert parts == expected_parts(plan, month, readings), (plan, bill)


def half_hours_in(stretches):
    stated = []
    for stretch in stretches:
        start, end = (datetime.fromisoformat(stretch[name]) for name in ["from", "to"])
        first, extra = divmod(start - START, HALF_HOUR)
        assert not extra, stretch
        assert end - start == HALF_HOUR * stretch["half_hours"] > timedelta(0), stretch
        assert first - 1 not in stated[-1:], "stretches that meet should be one"
        stated += range(first, first + stretch["half_hours"])
    return stated


def check_coverage(coverage, half_hours, readings):
    missing = [at for at in half_hours if not readings[at]]
    assert half_hours_in(coverage["missing"]) == missing
    assert coverage["missing_half_hours"] == len(missing)
    assert coverage["import_wh"] == sum(readings[at][0] for at in half_hours if readings[at])
    assert coverage["export_wh"] == sum(readings[at][1] for at in half_hours if readings[at])
