"""A plain model of README.md's bills. It shares no code with the server."""
from decimal import ROUND_HALF_UP, Decimal

from model_year import IN_MONTH, MONTHS, TIMES, covers


def expected_parts(plan, month, readings):
    read = [at for at in IN_MONTH[month] if readings[at]]
    imports = {at: readings[at][0] for at in read}
    exports = {at: readings[at][1] for at in read}
    parts = {}

    def add(kind, name, quantity, rate, per=1000, sign=1):
        cents = (Decimal(str(rate)) * sign * quantity / per).quantize(1, ROUND_HALF_UP)
        if quantity:
            parts[kind, name] = (quantity, rate, int(cents))

    add("standing", None, len({TIMES[at].day for at in read}), plan["cents_per_day"], per=1)
    directions = [("energy", "", imports, 1), ("export", "export_", exports, -1)]
    for kind, prefix, wh_at, sign in directions:
        left = read
        for band in plan[prefix + "bands"]:
            wh = sum(wh_at[at] for at in left if covers(band["hours"], TIMES[at]))
            left = [at for at in left if not covers(band["hours"], TIMES[at])]
            add(kind, band["name"], wh, band["cents_per_kwh"], sign=sign)
        add(kind, None, sum(wh_at[at] for at in left), plan[prefix + "cents_per_kwh"], sign=sign)

    left_wh = sum(imports.values())
    for tier in reversed(plan["tiers"]):
        wh = max(left_wh - tier["above_kwh"] * 1000, 0)
        left_wh -= wh
        add("tier", tier["name"], wh, tier["extra_cents_per_kwh"])

    for charge in plan["peak_charges"]:
        wh = max((imports[at] for at in read if covers(charge["hours"], TIMES[at])), default=0)
        add("peak", charge["name"], wh * 2, charge["cents_per_kw"])
    return parts


def annual_cents(plan, readings):
    months = [expected_parts(plan, month, readings) for month in MONTHS]
    return sum(cents for parts in months for _, _, cents in parts.values())
