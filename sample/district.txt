# A made-up district. Every student's codes begin on the morning of the year's first day.
year 2024-09-02 2025-07-18

present / \ L
excused I M C
unexplained N O G
unrecorded - #

threshold call 4 unexplained
threshold welfare 10 absent

# Every school's calendar starts with these.
closed sat
closed sun
closed 2024-10-28..2024-11-01
closed 2024-12-23..2025-01-03

school oakfield
closed 2024-09-09..2024-09-10

school riverside
closed wed pm
open 2024-09-14 am
