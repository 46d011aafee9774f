#!/usr/bin/env python3
"""Sends the built server the largest requests that it allows and a race between real
connections, and then kills it to check that the records are on the disk."""
import json
from concurrent.futures import ThreadPoolExecutor
from urllib.parse import quote

from server import WITH_ADMIN, call, ok, register, running, sign_in_as

MAX_PIECES = 5000
MAX_CERTIFICATES = 200
MAX_COPIES = 200
DEPTH = 2000
CORRECTIONS = 500
# JSON takes six bytes for each of these, in a request or a reply, and no text takes more.
LONGEST_TEXT = "\x01" * 200


def count_of_heat(token, heat):
    ids, after = set(), ""
    while after is not None:
        page = ok(token, "GET", f"/pieces?heat={heat}&limit=1000&after={after}")
        ids.update(piece["id"] for piece in page["pieces"])
        after = page["next"]
    return len(ids)


def largest_cut(token):
    plate = register(token, "WIDE", 1_000_000)
    path = f"/pieces/{plate}/cut"
    too_many = [{"kind": "part", "weight_kg": 1}] * (MAX_PIECES + 1)
    assert call(token, "POST", path, {"pieces": too_many})[0] == 400
    too_heavy = [{"kind": "part", "weight_kg": 1_000_000}] * MAX_PIECES
    assert call(token, "POST", path, {"pieces": too_heavy})[0] == 422

    pieces = [{"kind": "part", "weight_kg": 200, "label": LONGEST_TEXT}] * MAX_PIECES
    mistake = ok(token, "POST", path, {"pieces": pieces})["id"]
    ok(token, "POST", f"/cuts/{mistake}/void", {"reason": LONGEST_TEXT})
    ok(token, "POST", path, {"pieces": pieces})
    assert ok(token, "GET", f"/plates/{plate}")["balance"]["parts_kg"] == 1_000_000


def largest_certificate(heat):
    results = [{"name": LONGEST_TEXT, "value": LONGEST_TEXT}] * 100
    return {"heat": heat, "number": LONGEST_TEXT, "issuer": LONGEST_TEXT, "results": results}


def largest_plate(token):
    """Gives a plate the most certificates, and makes each correction whose reply shows them all."""
    heat, why = "H" * 40, {"reason": LONGEST_TEXT}
    certificate = largest_certificate(heat)
    plate = {"heat": heat, "weight_kg": 999_999.999, "label": LONGEST_TEXT, "certificate": certificate}
    path = f"/plates/{ok(token, 'POST', '/plates', plate)['id']}"
    for _ in range(MAX_CERTIFICATES - 1):
        ok(token, "POST", f"{path}/certificates", certificate)
    for shown in ok(token, "GET", path)["certificates"]:
        assert shown["results"] == certificate["results"]
        ok(token, "POST", f"{path}/certificates/{shown['id']}/withdraw", why)

    ok(token, "POST", f"{path}/heat", {"heat": "J" * 40, **why})
    assert len(ok(token, "POST", f"{path}/void", why)["withdrawn_certificates"]) == MAX_CERTIFICATES


def deepest_remnant(token):
    """Returns a remnant of many cuts, whose plate got the most certificates afterward."""
    piece = plate = register(token, "DEEP", DEPTH + 1)
    for left in range(DEPTH, 0, -1):
        pieces = [{"kind": "remnant", "weight_kg": left}, {"kind": "part", "weight_kg": 1}]
        piece = ok(token, "POST", f"/pieces/{piece}/cut", {"pieces": pieces})["pieces"][0]["id"]

    for _ in range(MAX_CERTIFICATES):
        ok(token, "POST", f"/plates/{plate}/certificates", largest_certificate("DEEP"))
    return piece


def shipment(piece_ids):
    """Spells each character of the ids in six bytes."""
    spelled = ",\n        ".join('"' + "".join(f"\\u{ord(c):04x}" for c in id) + '"' for id in piece_ids)
    text = json.dumps(LONGEST_TEXT)
    return f'{{"customer": {text}, "order": {text}, "piece_ids": [{spelled}]}}'


def certified_parts(token, heat, count):
    """Cuts a new plate, which has one certificate, into parts of 1 kg, and returns their ids."""
    plate = {"heat": heat, "weight_kg": count, "certificate": largest_certificate(heat)}
    path = f"/pieces/{ok(token, 'POST', '/plates', plate)['id']}/cut"
    parts = [{"kind": "part", "weight_kg": 1, "label": LONGEST_TEXT}] * count
    return [piece["id"] for piece in ok(token, "POST", path, {"pieces": parts})["pieces"]]


def most_parts_of_one_plate(token):
    parts = certified_parts(token, "NEST", MAX_PIECES)
    assert call(token, "POST", "/shipments", shipment(parts + ["one more"]))[0] == 400
    package = ok(token, "POST", "/shipments", shipment(parts))
    [plate] = package["plates"]
    assert package["weight_kg"] == MAX_PIECES and len(plate["certificates"]) == 1
    assert [piece["id"] for piece in plate["pieces"]] == parts


def largest_shipment(token):
    """Ships the most pieces from the most plates, voids that, and returns the second package."""
    by_plate = [certified_parts(token, "LOAD", MAX_PIECES // MAX_CERTIFICATES) for _ in range(MAX_CERTIFICATES)]
    body = shipment([id for row in zip(*by_plate) for id in row])
    mistake = ok(token, "POST", "/shipments", body)["id"]
    ok(token, "POST", f"/shipments/{mistake}/void", {"reason": LONGEST_TEXT})
    package = ok(token, "POST", "/shipments", body)
    assert [[piece["id"] for piece in plate["pieces"]] for plate in package["plates"]] == by_plate
    return package


def correct_label(token, id, label):
    return ok(token, "POST", f"/pieces/{id}/label", {"label": label, "reason": LONGEST_TEXT})


def most_corrected_labels(token):
    """Ships the most pieces, each with a corrected label, and returns the package. One of them is
    corrected many times before it leaves, and once afterward."""
    plate = register(token, "PAINT", MAX_PIECES)
    pieces = [{"kind": "part", "weight_kg": 1}] * MAX_PIECES
    parts = [piece["id"] for piece in ok(token, "POST", f"/pieces/{plate}/cut", {"pieces": pieces})["pieces"]]
    typos = [LONGEST_TEXT[4:] + f"{i:04}" for i in range(CORRECTIONS)]
    for typo in typos:
        correct_label(token, parts[0], typo)
    with ThreadPoolExecutor(16) as pool:
        list(pool.map(lambda id: correct_label(token, id, LONGEST_TEXT), parts))

    for _ in range(MAX_CERTIFICATES):
        ok(token, "POST", f"/plates/{plate}/certificates", largest_certificate("PAINT"))
    package = ok(token, "POST", "/shipments", shipment(parts))
    assert [piece["label"] for piece in package["plates"][0]["pieces"]] == [LONGEST_TEXT] * MAX_PIECES

    shown = correct_label(token, parts[0], "")
    assert [former["label"] for former in shown["former_labels"]] == ["", *typos, LONGEST_TEXT]
    assert len(shown["certificates"]) == MAX_CERTIFICATES
    assert ok(token, "GET", f"/pieces/{parts[0]}") == shown
    return package


def largest_recall(token, package):
    """Withdraws every copy of the certificate in the largest shipment, and takes the steel back."""
    why, void = {"reason": LONGEST_TEXT}, f"/shipments/{package['id']}/void"
    left = [{"plate_id": it["plate_id"], "certificate_id": it["certificates"][0]["id"]} for it in package["plates"]]
    plate = register(token, "LOAD", 1)
    for _ in range(MAX_CERTIFICATES):
        id = ok(token, "POST", f"/plates/{plate}/certificates", largest_certificate("LOAD"))["id"]
        left.append({"plate_id": plate, "certificate_id": id})
    while left:
        path = "/plates/{plate_id}/certificates/{certificate_id}/withdraw".format(**left.pop(0))
        assert ok(token, "POST", path, why)["copies_in_force"] == left[:MAX_COPIES]

    assert call(token, "POST", void, why)[1]["error"] == "no_certificate"
    padded = "+" * 3000 + quote(LONGEST_TEXT) + "+" * 3000
    found = ok(token, "GET", f"/shipments?outdated=true&customer={padded}")["shipments"]
    assert [it["id"] for it in found] == [package["id"]]
    assert "voided" in ok(token, "POST", void, {**why, "back_in_stock": True})


def shipping_race(token):
    with ThreadPoolExecutor(16) as pool:
        for turn in range(20):
            plate = {"heat": "DOCK", "weight_kg": 10, "certificate": largest_certificate("DOCK")}
            id = ok(token, "POST", "/plates", plate)["id"]
            requests = [
                ("/shipments", shipment([id])),
                (f"/pieces/{id}/cut", {"pieces": [{"kind": "part", "weight_kg": 10}]}),
            ]
            replies = list(pool.map(lambda i: call(token, "POST", *requests[(turn + i) % 2]), range(16)))
            assert sorted(status for status, _ in replies) == [201] + [409] * 15
            status = ok(token, "GET", f"/pieces/{id}")["status"]
            assert [reply.get("error") for _, reply in replies].count(f"already_{status}") == 15


def race(token):
    body = {"pieces": [{"kind": "part", "weight_kg": 10}]}
    with ThreadPoolExecutor(16) as pool:
        for _ in range(20):
            path = f"/pieces/{register(token, 'RACE', 10)}/cut"
            statuses = pool.map(lambda _: call(token, "POST", path, body)[0], range(16))
            assert sorted(statuses) == [201] + [409] * 15


with running(then_crash=True, **WITH_ADMIN):
    token = sign_in_as("clerk", "operator", "inspector")
    largest_cut(token)
    largest_plate(token)
    remnant = deepest_remnant(token)
    race(token)
    most_parts_of_one_plate(token)
    package = largest_shipment(token)
    relabeled = most_corrected_labels(token)
    shipping_race(token)

with running(**WITH_ADMIN):
    trace = ok(token, "GET", f"/pieces/{remnant}/trace")
    assert len(trace["lineage"]) == DEPTH + 1 and len(trace["certificates"]) == MAX_CERTIFICATES
    assert count_of_heat(token, "WIDE") == 1 + 2 * MAX_PIECES
    assert count_of_heat(token, "DEEP") == 1 + 2 * DEPTH
    assert count_of_heat(token, "RACE") == 40
    assert ok(token, "GET", f"/shipments/{package['id']}") == package
    assert ok(token, "GET", f"/shipments/{relabeled['id']}") == relabeled
    assert len(ok(token, "GET", "/shipments?heat=LOAD&outdated=false")["shipments"]) == 2
    largest_recall(token, package)
