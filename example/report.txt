answer_due: Tue 2027-02-16
  21 calendar days after complaint_served plus delivery of complaint_served
    Tue 2027-01-19  complaint_served
    Tue 2027-02-09  21 calendar days later
    Sun 2027-02-14  5 calendar days later for mail
      skip Sun 2027-02-14: closed on Sundays
      skip Mon 2027-02-15: Presidents' Day
    Tue 2027-02-16  rolled later to an open day

motion_due: Fri 2027-05-07
  16 court days before hearing plus delivery of motion_served
    Mon 2027-06-07  hearing
      skip Sun 2027-06-06: closed on Sundays
      skip Sat 2027-06-05: closed on Saturdays
      skip Mon 2027-05-31: Memorial Day
      skip Sun 2027-05-30: closed on Sundays
      skip Sat 2027-05-29: closed on Saturdays
      skip Sun 2027-05-23: closed on Sundays
      skip Sat 2027-05-22: closed on Saturdays
      skip Sun 2027-05-16: closed on Sundays
      skip Sat 2027-05-15: closed on Saturdays
    Thu 2027-05-13  16 court days earlier
    Sat 2027-05-08  5 calendar days earlier for mail
      skip Sat 2027-05-08: closed on Saturdays
    Fri 2027-05-07  rolled earlier to an open day

opposition_due: Mon 2027-05-24
  9 court days before hearing
    Mon 2027-06-07  hearing
      skip Sun 2027-06-06: closed on Sundays
      skip Sat 2027-06-05: closed on Saturdays
      skip Mon 2027-05-31: Memorial Day
      skip Sun 2027-05-30: closed on Sundays
      skip Sat 2027-05-29: closed on Saturdays
    Mon 2027-05-24  9 court days earlier

discovery_closes: unknown, but no later than Mon 2027-08-16
  the earlier of 6 months after answer_due
    Tue 2027-02-16  answer_due
    Mon 2027-08-16  6 months later
  and 30 calendar days before trial
    waiting for the date of trial
