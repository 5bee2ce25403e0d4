// The files that the command's tests share. A test adds the rules that it needs to one of the two
// rulebooks, `firm` and `chain`.

pub const example_calendar: Str = embed "../example/calendar.txt"
pub const example_rules: Str = embed "../example/rules.txt"
pub const example_case: Str = embed "../example/case.txt"
pub const example_report: Str = embed "../example/report.txt"

pub const firm_without_methods = """
  event served
  event hearing
  deadline answer = 21 days after served plus delivery
  deadline reply = 14 days after answer
  deadline opposition = 9 court days before hearing

  """

pub const hand_and_mail = "delivery hand adds nothing\ndelivery mail adds 5 days\n"
pub const firm = firm_without_methods + hand_and_mail

// The quickest isn't the first, and the slowest isn't the last.
pub const three_methods = """
  delivery courier adds 2 calendar days
  delivery mail adds 5 calendar days
  delivery hand adds nothing

  """

// These three are additions to `firm`. An objection needs the motion's notice.
pub const motion = """
  event notice
  deadline motion = 16 court days before hearing plus delivery of notice
  order answer before hearing

  """

pub const objection = "deadline objection = 10 days after answer plus delivery of notice\n"

pub const discovery = """
  event trial
  deadline discovery = earlier of 6 months after answer and 30 days before trial
  deadline requests = 30 days before discovery
  order opposition before hearing

  """

// These two are cases for `firm`.
pub const served_by_mail = "served 2027-01-19 by mail\nhearing 2027-06-07\n"
pub const no_methods_given = "served 2027-01-19\nhearing 2027-06-07\n"

// Every deadline depends on the trial, so in the case `no_trial`, they have only limits.
pub const chain = """
  event served
  event trial
  event pretrial
  event hearing
  event notice
  delivery mail adds 5 calendar days
  deadline discovery = earlier of 30 days after served and 30 days before trial
  deadline experts = earlier of discovery and 10 days before pretrial
  deadline requests = 10 days before discovery
  deadline reminder = 3 court days before requests
  deadline mailed = 10 days before discovery plus delivery of notice
  deadline summary = later of discovery and 14 days after served
  deadline opens = later of 30 days after served and 30 days before trial
  deadline reply = 10 days after opens

  """

pub const no_trial = "served 2027-03-01\npretrial 2027-09-01\n"
