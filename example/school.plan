calendar riverside.example: Riverside School

audience staff: Staff
audience parents: Parents

person ann: Ann Lee
  in staff, parents

term spring: Spring term
  dates 2027-01-05 to 2027-03-26
  shown to staff, parents
term summer: Summer term
  dates 2027-04-12 to 2027-07-21
  shown to staff, parents

break february: February half term
  dates 2027-02-15 to 2027-02-19
  shown to staff, parents
break trip: the choir's trip
  dates 2027-05-10 to 2027-05-14
  only choir

event concert: Spring concert
  for staff, parents
  dates 2027-03-18
  at 19:00 to 21:00
  place Main hall
event sports: Sports day
  for staff, parents
  dates 2027-07-02
  place Playing field

series council: School council
  for staff, parents
  meets last Thursday monthly
  at 19:00 to 20:30
  place Library
  starts 2027-01-01
  move 2027-03-25 to 2027-04-01 at 18:00 to 19:30 in Main hall
  cancel 2027-05-27

series choir: Parents' choir
  for parents
  meets every other Tuesday
  during term
  at 17:30 to 18:30
  place Music room
  starts 2027-01-05
  from 2027-04-12 meets every other Wednesday

series briefing: Staff briefing
  for staff
  meets every Monday and Friday
  during term
  at 08:15 to 08:30
  starts 2027-01-05
  from 2027-06-01 at 08:00 to 08:15
