# An invented office in Tokyo. All lengths are in minutes.
hours 09:30-18:30
lunch 13:00-14:30
lunch-limit 10 90%   # on 9 days in 10, the morning runs at most 10 minutes into lunch
grid 10

chairs 3
hygienists 2
walk 1               # for the dentist to change gloves and reach another chair
turnover 3           # to wipe a chair down
overtime-weight 3    # a minute of finishing late is as bad as 3 of one patient's waiting

set basic     count 7 sterilize 40
set scaler    count 3 sterilize 40
set handpiece count 3 sterilize 30
set surgical  count 1 sterilize 50

visit checkup
  missed 8%
  late 25% 1-5-15
  step scaling 15-20-30 hygienist basic scaler
  step exam    2-3-6    dentist   basic
  step advice  3-5-8    hygienist

visit first-visit
  missed 10%
  late 30% 1-5-20
  step history 5-8-12  hygienist
  step x-ray   3-4-6   both
  step consult 8-10-18 dentist basic

visit filling
  missed 4%
  late 20% 1-4-12
  step anesthetic 2-3-4   dentist basic
  step numbing    5       nobody
  step drill      8-12-20 dentist basic handpiece
  step polish     3-5-8   hygienist

visit root-canal
  missed 5%
  late 20% 1-4-12
  step prepare 3-4-6    hygienist basic
  step treat   15-22-35 dentist   basic handpiece

visit extraction
  missed 3%
  late 10% 1-4-10
  step anesthetic 3-4-6    dentist basic
  step numbing    7        nobody
  step extract    10-18-40 both    basic surgical
  step rest       5-8-12   nobody
