#!/usr/bin/env python3
# Fills the built server with a large branch's cards and loans, and checks that the desk's list, which
# works out every card afresh, is still right and still quick. It has to stay so if one card is very
# thick, and so do a loan, a return and passing a book on.
import datetime, json, os, pathlib, re, time
from concurrent.futures import ThreadPoolExecutor
from built_server import LOG, LOGIN, Client, library, wait_until

CARDS = int(os.environ.get("CARDS", 6000))  # slow/largest_library.sh has more.
BOOKS = 2 * CARDS
CLERKS = 16
THICK = 2000  # the most that a card holds
MOST_BOOKS = 999  # the highest limit that a level can have
TITLE = "é" * 200

# Every third card has each of these, which earn Basic, Community and Full.
EVIDENCE = [
    [("letter", "St Mary's"), ("letter", "st marys"), ("identity", "Home Affairs")],
    [("letter", "St Mary's"), ("letter", "Ward 18"), ("clinic", "Site B")],
    [("letter", "St Mary's"), ("letter", "Ward 18"), ("school", "Luhlaza")],
]


def issue_cards(cookie, first):
    clerk = Client(cookie)
    expires = str(datetime.date.today() + datetime.timedelta(days=90))
    for n in range(first, CARDS, CLERKS):
        number = clerk.call("desk/issue", name=f"Member {n}")
        for kind, source in EVIDENCE[n % 3]:
            brought = {"kind_id": kind, "source": source, "expires": expires}
            clerk.call("evidence/record", number=number, brought=brought)
        for book in [n, CARDS + n]:
            clerk.call("loans/lend", number=number, scanned=f"{book:032}", title=TITLE)


def thicken(cookie, number, first):
    clerk = Client(cookie)
    for n in range(first, THICK, CLERKS):
        expires = str(datetime.date.today() + datetime.timedelta(days=2 + n))
        brought = {"kind_id": "identity", "source": f"Office {n}", "expires": expires}
        clerk.call("evidence/record", number=number, brought=brought)


# An open screen asks again every two seconds.
def call_quickly(cookie, export, within=2, **arguments):
    started = time.monotonic()
    reply = Client(cookie).call(export, **arguments)
    seconds = time.monotonic() - started
    print(f"{export} took {seconds:.2f} s")
    assert seconds < within, f"{export} has to take under {within} s"
    return reply


# These are the queries that read every card.
def check_the_desk(cookie):
    call_quickly(cookie, "sources/list")
    assert call_quickly(cookie, "impact/of_removing", id="full")["lose"] == CARDS // 3
    level = {"name": "Top", "limit": 20, "combinations": [{"id": 0, "kinds": ["school"]}]}
    assert call_quickly(cookie, "impact/of_saving", id=None, level=level)["gain"] == CARDS // 3
    roll = call_quickly(cookie, "desk/roll", within=1, query={})

    # The head librarian's card and the thick one are basic too.
    assert [total["cards"] for total in roll["totals"]] == [CARDS // 3 + 2, CARDS // 3, CARDS // 3]
    assert len(roll["page"]["rows"]) == 25
    assert (roll["books_out"], roll["books_overdue"]) == (BOOKS, 0)


# The thick card's limit is the slowest to work out, and here it gets as many books as any can have.
def check_lending(head, number):
    level = {"name": "Most", "limit": MOST_BOOKS, "combinations": [{"id": 0, "kinds": ["identity"] * 2}]}
    head.call("levels/add", level=level)
    for n in range(1, MOST_BOOKS):
        head.call("loans/lend", number=number, scanned=f"T{n}", title=TITLE)
    call_quickly(head.cookie, "loans/lend", within=1, number=number, scanned="T0", title=TITLE)

    loans = call_quickly(head.cookie, "desk/card", number=number)["report"]["loans"]
    assert len(loans) == MOST_BOOKS
    call_quickly(head.cookie, "loans/return_shown", within=1, barcode="T0", loan_id=loans[0]["id"])
    assert call_quickly(head.cookie, "loans/return_scanned", within=1, scanned="0" * 32)["name"] == "Member 0"
    roll = call_quickly(head.cookie, "desk/roll", within=1, query={"sort": "-out"})
    assert roll["books_out"] == BOOKS + MOST_BOOKS - 2 and roll["page"]["rows"][0]["number"] == number


# Passing a book on reads both cards, so this takes one from the thick card and gives it back.
def check_passing_on(head, number):
    other = head.call("desk/issue", name="Next")
    for to, whose in [(other, "Thick"), (number, "Next")]:
        scan = {"number": to, "scanned": "T1", "title": TITLE}
        refusal = call_quickly(head.cookie, "loans/lend", within=1, is_refused=True, **scan)
        loan_id = refusal["code"].removeprefix("out-elsewhere:")
        passed = call_quickly(head.cookie, "loans/lend_instead", within=1, loan_id=loan_id, **scan)
        assert passed["returned"]["name"] == whose
        followed = [{"barcode": f"T{n}", "loan_id": loan_id} for n in range(MOST_BOOKS)]
        fates = call_quickly(head.cookie, "loans/fates_of", within=1, number=to, loans=followed)
        assert passed["due"] in json.dumps(fates[1])


# A take-back reads every card too, to see whether any names the account.
def check_a_take_back(head, number):
    head.call("holders/invite", number=number, email="typo@example.com")
    Client().call("reset/set_password", code=mailed_code(), password=LOGIN["password"])
    account_id = head.call("holders/account", number=number)["id"]
    call_quickly(head.cookie, "holders/take_back", number=number, account_id=account_id, reason="é" * 200)


def mailed_code():
    return wait_until("a mailed link", lambda: re.search(r"/reset#([\w.-]+)", pathlib.Path(LOG).read_text()))[1]


with library(SMTP="log") as head:
    thick = head.call("desk/issue", name="Thick")
    with ThreadPoolExecutor(CLERKS) as clerks:
        list(clerks.map(lambda first: issue_cards(head.cookie, first), range(CLERKS)))
        check_the_desk(head.cookie)
        list(clerks.map(lambda first: thicken(head.cookie, thick, first), range(CLERKS)))
        check_the_desk(head.cookie)

    check_lending(head, thick)
    check_passing_on(head, thick)
    check_a_take_back(head, thick)

    # It has to open too, or nobody could withdraw what's on it.
    card = call_quickly(head.cookie, "desk/card", number=thick)
    assert len(card["report"]["evidence"]) == THICK
