from,to,machine,reason
2027-01-06 07:10:00,2027-01-06 07:25:00,Filler,Changeover
2027-01-06 11:31:00,2027-01-06 11:46:00,,Break
