time,machine,state
2027-01-06 06:00:00,Palletizer,running
2027-01-06 06:10:31,Palletizer,starved
2027-01-06 06:10:43,Palletizer,running
2027-01-06 06:24:25,Palletizer,starved
2027-01-06 06:24:41,Palletizer,running
2027-01-06 06:27:29,Palletizer,starved
2027-01-06 06:27:33,Palletizer,running
2027-01-06 06:33:34,Palletizer,faulted
2027-01-06 06:34:12,Palletizer,running
2027-01-06 06:44:25,Palletizer,starved
2027-01-06 06:45:49,Palletizer,running
2027-01-06 07:15:09,Palletizer,starved
2027-01-06 07:33:30,Palletizer,running
2027-01-06 07:50:20,Palletizer,starved
2027-01-06 07:52:34,Palletizer,running
2027-01-06 07:53:24,Palletizer,faulted
2027-01-06 07:53:49,Palletizer,running
2027-01-06 08:02:53,Palletizer,starved
2027-01-06 08:03:18,Palletizer,running
2027-01-06 08:20:17,Palletizer,starved
2027-01-06 08:20:20,Palletizer,running
2027-01-06 08:44:53,Palletizer,starved
2027-01-06 08:45:56,Palletizer,running
2027-01-06 08:55:42,Palletizer,starved
2027-01-06 09:05:00,Palletizer,running
2027-01-06 09:30:03,Palletizer,faulted
2027-01-06 09:30:36,Palletizer,running
2027-01-06 09:45:00,Palletizer,starved
2027-01-06 09:45:10,Palletizer,running
2027-01-06 09:54:15,Palletizer,faulted
2027-01-06 09:54:27,Palletizer,running
2027-01-06 10:15:16,Palletizer,starved
2027-01-06 10:24:32,Palletizer,running
2027-01-06 10:47:40,Palletizer,starved
2027-01-06 10:50:51,Palletizer,running
2027-01-06 11:14:14,Palletizer,faulted
2027-01-06 11:15:02,Palletizer,running
2027-01-06 11:36:33,Palletizer,starved
2027-01-06 11:49:52,Palletizer,running
2027-01-06 11:53:30,Palletizer,starved
2027-01-06 11:55:17,Palletizer,running
2027-01-06 12:03:02,Palletizer,starved
2027-01-06 12:03:06,Palletizer,running
2027-01-06 12:05:38,Palletizer,starved
2027-01-06 12:05:42,Palletizer,running
2027-01-06 12:20:02,Palletizer,starved
2027-01-06 12:20:17,Palletizer,running
2027-01-06 12:45:10,Palletizer,faulted
2027-01-06 12:50:40,Palletizer,running
2027-01-06 13:04:51,Palletizer,starved
2027-01-06 13:04:58,Palletizer,running
2027-01-06 13:26:46,Palletizer,starved
2027-01-06 13:33:12,Palletizer,running
2027-01-06 13:42:13,Palletizer,starved
2027-01-06 13:42:25,Palletizer,running
2027-01-06 13:46:53,Palletizer,starved
2027-01-06 13:46:56,Palletizer,running
2027-01-06 14:00:00,Palletizer,running
