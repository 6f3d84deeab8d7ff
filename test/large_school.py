#!/usr/bin/env python3
"""Runs a very large school through the built server: 40 classes with full weeks, a year until the
exam, and 200 loans. Then three subjects each catch up by 50 periods, and a fourth by as many as a
count allows. Every Saturday then becomes a make-up day for 36 of the classes. Last it brings the
exam forward, which cancels every loan in one change.

An argument says in how many classes a subject catches up, in place of four."""
import datetime, http.client, json, os, re, subprocess, sys, time, uuid

CLASSES, SUBJECTS, PERIODS = 40, 10, 10
CATCH_UPS = int(sys.argv[1]) if sys.argv[1:] else 4
PORT = int(os.environ["PORT"])
PASSWORD = "a-long-password"
slowest = {}


class Client:
    def __init__(self):
        self.cookie = ""

    def call(self, route, **arguments):
        headers = {
            "content-type": "application/json",
            "cookie": self.cookie,
            "idempotency-key": str(uuid.uuid4()),
            "origin": f"http://127.0.0.1:{PORT}",
        }
        connection = http.client.HTTPConnection("127.0.0.1", PORT, timeout=60)
        began = time.monotonic()
        connection.request("POST", f"/_calls/{route}", json.dumps(arguments, default=str), headers)
        reply = connection.getresponse()
        body = reply.read()
        slowest[route] = max(slowest.get(route, 0), time.monotonic() - began)
        assert reply.status < 300, (route, reply.status, body)
        self.cookie = reply.getheader("set-cookie", self.cookie).split(";")[0]
        return json.loads(body or "null")


def wait_for(find):
    for _ in range(600):
        if found := find():
            return found
        time.sleep(0.05)
    sys.exit("The server didn't do what was awaited. Its log ends:\n" + server_log()[-2000:])


def server_log():
    """Only whole lines, since the server may be halfway through writing a mail's link."""
    with open("server.log", "rb") as log:
        return log.read().rpartition(b"\n")[0].decode()


def is_serving():
    try:
        http.client.HTTPConnection("127.0.0.1", PORT).connect()
        return True
    except OSError:
        return False


def signed_in(email):
    client = Client()
    client.call("account/sign_in", email=email, password=PASSWORD)
    return client


def invited(head, number):
    """Invites a teacher, who follows the link in the mail that the server prints."""
    email, earlier = f"teacher{number}@example.com", len(server_log())
    head.call("people/invite", name=f"Teacher {number}", email=email, role="teacher")
    code = wait_for(lambda: re.search(r"/reset#([\w.-]+)", server_log()[earlier:]))[1]
    Client().call("reset/set_password", code=code, password=PASSWORD)
    return signed_in(email)


def add_class(head, number, teacher_ids):
    """Each teacher has four classes, a period apart. Returns the ids of the class's subjects."""
    class_id = head.call("classes/add", name=f"{6 + number // 8}{'ABCDEFGH'[number % 8]}")
    subject_ids = [
        head.call("subjects/add", class_id=class_id, details={"name": str(i), "teacher_id": id})
        for i, id in enumerate(teacher_ids)
    ]
    for weekday in range(1, 7):
        for period in range(1, PERIODS + 1):
            cell = {"class_id": class_id, "weekday": weekday, "period": period, "subject_id": None}
            subject_id = subject_ids[(weekday + period + number % 4) % SUBJECTS]
            head.call("weekly/assign", seen=cell, subject_id=subject_id)
    return subject_ids


def lend(teachers, subject_ids, day):
    """The first subject borrows five periods in the week of `day`."""
    choices = teachers[0].call("borrowing/choices", subject_id=subject_ids[0], day=day)
    free = [offer["slot"] for offer in choices["offers"] if "open" in json.dumps(offer["chance"])]
    for lesson in [it for it in choices["week"]["lessons"] if it["slot"] in free][:5]:
        lender_id = lesson["subject"]["id"]
        wish = {
            "borrower_id": subject_ids[0],
            "lender_id": lender_id,
            "teacher_id": lesson["subject"]["teacher_id"],
            "slot": lesson["slot"],
        }
        loan_id = teachers[0].call("loans/ask", wish=wish, note=None)
        teachers[subject_ids.index(lender_id)].call("loans/accept", id=loan_id)


def set_count(teacher, subject_id, spare):
    """Gives the count that leaves that many periods spare, or else the largest that's allowed."""
    own = next(it for it in teacher.call("progress/mine") if it["subject"]["id"] == subject_id)
    needed = {"was": own["outlook"]["needed"], "now": min(999, own["outlook"]["available"] - spare)}
    teacher.call("progress/set_count", subject_id=subject_id, needed=needed)


def catch_up(teachers, subject_ids):
    """The first subject sends its plan, which is accepted in full. Returns how many periods it had."""
    borrower, subject_id = teachers[0], subject_ids[0]
    plan = borrower.call("catch_up/plan", subject_id=subject_id)
    preview = borrower.call("catch_up/preview", subject_id=subject_id, ticked=plan["picks"])
    assert plan["uncovered"] == 0 and not preview.get("problem")
    borrower.call("bundles/send", subject_id=subject_id, picks=plan["picks"], note="x" * 300)
    borrower.call("loan_lists/mine")
    for subject in plan["lenders"]:
        lender = teachers[subject_ids.index(subject["id"])]
        [card] = lender.call("loan_lists/to_answer")
        ticked = [period["id"] for period in card["bundled"]]
        assert lender.call("bundles/preview", bundle_id=card["id"], ticked=ticked)["effect"]
        lender.call("bundles/answer", bundle_id=card["id"], ticked=ticked, note=None)
    borrower.call("news/mine")
    return len(plan["picks"])


def catch_up_in(classes):
    """Takes each class's teachers and subjects, and returns how many periods were lent."""
    for teachers, subject_ids in classes[:-2]:
        set_count(teachers[0], subject_ids[0], -50)
        assert catch_up(teachers, subject_ids) == 50

    # In this class, one bundle has all 50.
    teachers, subject_ids = classes[-2]
    set_count(teachers[5], subject_ids[5], 200)
    set_count(teachers[0], subject_ids[0], -50)
    assert len(teachers[0].call("catch_up/plan", subject_id=subject_ids[0])["lenders"]) == 1
    assert catch_up(teachers, subject_ids) == 50
    for route in ["catch_up/plan", "catch_up/preview", "bundles/send", "bundles/answer"]:
        assert slowest[route] < 2, route

    teachers, subject_ids = classes[-1]
    for teacher, subject_id in zip(teachers[1:], subject_ids[1:]):
        set_count(teacher, subject_id, 200)
    set_count(teachers[0], subject_ids[0], -999)
    largest = catch_up(teachers, subject_ids)
    assert largest > 600
    return (len(classes) - 1) * 50 + largest


def make_up_every_saturday(head, today):
    """The last four classes keep their Saturdays. They share no teacher with the rest."""
    class_ids = [it["id"] for it in head.call("classes/list")][:-4]
    days = [today + datetime.timedelta(n) for n in range(2, 366)]
    saturdays = [day for day in days if day.isoweekday() == 6]
    for number, date in enumerate(saturdays):
        details = {"date": date, "follows": number % 5 + 1, "class_ids": class_ids}
        head.call("make_up_days/add", details=details)

    listed = head.call("make_up_days/list")
    assert len(listed) == len(saturdays)
    head.call("make_up_days/remove", seen=listed[0])
    assert head.call("weeks/of_class", class_id=class_ids[0], day=saturdays[1])["saturday_follows"] == 2

    # Each of these looks through every make-up day for a clash.
    cell = head.call("weekly/plan", class_id=class_ids[0])["cells"][0]
    head.call("weekly/assign", seen=cell, subject_id=cell["subject_id"])
    head.call("calendar/add", lost={"occasion": "Holi", "first_day": days[0], "last_day": days[0]})
    head.call("calendar/remove", id=head.call("calendar/list")[0]["id"])
    for route in ["make_up_days/add", "make_up_days/remove", "weekly/assign", "calendar/remove"]:
        assert slowest[route] < 2, route


def run_school():
    head = signed_in("principal@example.com")
    term = head.call("term/current")
    today = datetime.date.fromisoformat(term["today"])
    exam = today + datetime.timedelta(365)
    head.call("term/set_exam", exam={"was": None, "now": exam})
    bells = [f"{8 + i:02}:00:00" for i in range(PERIODS)]
    head.call("term/set_bells", bells={"was": term["bells"], "now": bells})

    teachers = [invited(head, number) for number in range(CLASSES // 4 * SUBJECTS)]
    teacher_ids = [teacher.call("account/me")["id"] for teacher in teachers]
    teams = [slice(n // 4 * SUBJECTS, (n // 4 + 1) * SUBJECTS) for n in range(CLASSES)]
    classes = [add_class(head, number, teacher_ids[team]) for number, team in enumerate(teams)]
    for team, subject_ids in zip(teams, classes):
        for teacher, id in zip(teachers[team], subject_ids):
            teacher.call("progress/set_count", subject_id=id, needed={"was": None, "now": 250})
    for number, (team, subject_ids) in enumerate(zip(teams, classes)):
        lend(teachers[team], subject_ids, today + datetime.timedelta(14 + 7 * (number % 4)))

    assert len(head.call("loan_lists/register")) == CLASSES * 5
    assert len(head.call("progress/of_school")) == CLASSES * SUBJECTS
    for route in ["progress/mine", "weeks/mine", "loan_lists/mine", "loan_lists/to_answer"]:
        teachers[0].call(route)

    behind = [(teachers[team], ids) for team, ids in zip(teams, classes)][-CATCH_UPS:]
    lent = CLASSES * 5 + catch_up_in(behind)

    head.call("people/set_disabled", id=teacher_ids[1], is_disabled=True)
    choices = teachers[0].call("borrowing/choices", subject_id=classes[0][0], day=None)
    assert "lender_disabled" in json.dumps(choices["offers"])
    assert len(head.call("loan_lists/register")) == lent

    make_up_every_saturday(head, today)
    set_count(teachers[0], classes[0][0], -10)
    assert teachers[0].call("catch_up/plan", subject_id=classes[0][0])["picks"]

    assert head.call("dry_runs/counts_cleared", exam=today + datetime.timedelta(90)) == 0
    head.call("term/set_exam", exam={"was": exam, "now": today + datetime.timedelta(90)})
    assert head.call("loan_lists/register") == []
    assert all(it["outlook"]["available"] < 250 for it in head.call("progress/of_school"))


settings = os.environ | {
    "DATA": "data",
    "SMTP": "log",
    "ADMIN_EMAIL": "principal@example.com",
    "ADMIN_PASSWORD": PASSWORD,
}
with open("server.log", "w") as log:
    server = subprocess.Popen([os.environ["PROGRAM"]], env=settings, stdout=log, stderr=log)
try:
    wait_for(is_serving)
    run_school()
finally:
    server.kill()
    for route, seconds in sorted(slowest.items(), key=lambda item: -item[1]):
        print(f"{seconds * 1000:6.0f} ms at most for {route}")
