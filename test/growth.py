"""Plans whose records grow after they're applied, for the scripts that reverse them."""

# Nearly as many fields as a record has room for, with the longest names.
MOST_FIELDS = {f"{n:0100}": 1 for n in range(2_450)}


def grown(server, count, fields):
    """Returns pages that were promoted at the prices 100 and 1, and the second plan's path.

    Each page has then gained `fields` in production.
    """
    pages = server.promoted(count, price=100)
    server.patch("staging", {page["id"]: {"price": 1} for page in pages})
    plan = server.promote(pages)
    server.patch("production", {page["live_id"]: fields for page in pages})
    return pages, plan


def copy_back(server, pages, at_once):
    """The pages are as `grown` left them."""
    seen = [{"live_id": page["live_id"], "live_version": 3, "staging_version": 2} for page in pages]
    for at in range(0, len(seen), at_once):
        server.call("POST", "/copy-back", {"records": seen[at : at + at_once]})


def expect_live(server, pages, fields):
    for page in pages:
        assert server.live_fields(page["live_id"]) == fields


def reverse_grown(server, count, fields, copied_at_once=None):
    pages, plan = grown(server, count, fields)
    if copied_at_once:
        copy_back(server, pages, copied_at_once)
    server.timed("POST", f"{plan}/reverse")
    expect_live(server, pages, dict(fields, price=100))
    server.restart()
    expect_live(server, pages, dict(fields, price=100))
