import ../share/school_time { march, monday_afternoon, slot }
import ./testing/days { holiday }
import ./testing/saved_rows { loan, put_count, put_loan, ravi_needs }

fn obstacle_to(db: State, asked: Loan) -> Obstacle? { obstacle(db, asked, monday_afternoon) }

test "a lender can give up their last spare period, and no more" {
  var db = ravi_needs(10)
  put_loan(edit db, "9A History", "9A Maths", slot(5, 3))
  expect obstacle_to(db, loan(db, "9A History", "9A Maths", slot(12, 3))) is none
  put_loan(edit db, "9A History", "9A Science", slot(12, 3))
  expect obstacle_to(db, loan(db, "9A History", "9A Maths", slot(19, 3))) == :lender_cannot_spare
  expect projection.outlook(db, "9A History", monday_afternoon)?.finish == :on(march(26))
}

test "a borrowed period counts toward what its borrower can spare" {
  var db = ravi_needs(10)
  put_count(edit db, "9A Maths", 7)
  from_meera = loan(db, "9A Maths", "9A Science", slot(8, 1))
  expect obstacle_to(db, from_meera) == :lender_cannot_spare
  put_loan(edit db, "9A History", "9A Maths", slot(5, 3))
  expect obstacle_to(db, from_meera) is none
}

test "each obstacle stops a request" {
  var db = ravi_needs(1)
  db.lost_days.put("holi", holiday(19))
  put_loan(edit db, "9A History", "9A Science", slot(12, 3))
  (lender, at, expected) = each(
    ("9A Maths", slot(1, 1), Obstacle.begun),
    ("9A Maths", slot(29, 1), Obstacle.exam_time),
    ("9A History", slot(19, 3), Obstacle.period_lost),
    ("9A History", slot(3, 1), Obstacle.timetable_changed),
    ("9A History", slot(12, 3), Obstacle.already_lent),
    ("9A History", slot(2, 2), Obstacle.borrower_busy),
    ("9A Science", slot(3, 1), Obstacle.lender_not_counted),
  )
  expect obstacle_to(db, loan(db, lender, "9A Maths", at)) == expected
}

test "a borrower is busy in a period that they've borrowed, and free in one that they've lent" {
  var db = ravi_needs(1)
  put_loan(edit db, "9B Science", "9B Maths", slot(4, 2))
  expect obstacle_to(db, loan(db, "9A History", "9A Maths", slot(4, 2))) == :borrower_busy
  expect obstacle_to(db, loan(db, "9A History", "9A Science", slot(4, 2))) is none
  expect obstacle_to(db, loan(db, "9A History", "9A Science", slot(11, 2))) == :borrower_busy
}
