# These rules show the format. They aren't those of any real court.
event complaint_served
event motion_served
event hearing
event trial

delivery hand adds nothing
delivery mail adds 5 calendar days
delivery overnight adds 2 court days

deadline answer_due = 21 calendar days after complaint_served plus delivery
deadline motion_due = 16 court days before hearing plus delivery of motion_served
deadline opposition_due = 9 court days before hearing
deadline discovery_closes = earlier of 6 months after answer_due and 30 calendar days before trial

order complaint_served before hearing
order motion_served on or before motion_due
order answer_due before discovery_closes
order hearing before trial
