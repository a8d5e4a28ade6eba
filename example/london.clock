# The clocks in London. Each change gives the time on the clock just before it's changed.
starts 2027-01-01 at +00:00
change 2027-03-28 01:00 to +01:00
change 2027-10-31 02:00 to +00:00
change 2028-03-26 01:00 to +01:00
change 2028-10-29 02:00 to +00:00
ends 2028-12-31
