# An invented court, which closes on weekends and the federal holidays of 2027.
covers 2027-01-01 to 2027-12-31
closed Saturday Sunday

holiday 2027-01-01 New Year's Day
holiday 2027-01-18 Martin Luther King Jr. Day
holiday 2027-02-15 Presidents' Day
holiday 2027-05-31 Memorial Day
holiday 2027-06-18 Juneteenth (observed)
holiday 2027-07-05 Independence Day (observed)
holiday 2027-09-06 Labor Day
holiday 2027-10-11 Columbus Day
holiday 2027-11-11 Veterans Day
holiday 2027-11-25 Thanksgiving
holiday 2027-12-24 Christmas (observed)
holiday 2027-12-31 New Year's Day (observed)
