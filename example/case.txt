# The trial isn't set, and the motion is going to be mailed.
complaint_served 2027-01-19 by mail
motion_served by mail
hearing 2027-06-07
