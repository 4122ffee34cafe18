time,machine,state
2027-01-06 06:00:00,Filler,running
2027-01-06 06:22:38,Filler,blocked
2027-01-06 06:22:40,Filler,running
2027-01-06 06:25:28,Filler,blocked
2027-01-06 06:25:33,Filler,running
2027-01-06 06:40:29,Filler,blocked
2027-01-06 06:40:32,Filler,running
2027-01-06 06:44:05,Filler,blocked
2027-01-06 06:44:06,Filler,running
2027-01-06 06:45:42,Filler,blocked
2027-01-06 06:47:09,Filler,running
2027-01-06 06:52:25,Filler,blocked
2027-01-06 06:52:33,Filler,running
2027-01-06 06:55:32,Filler,blocked
2027-01-06 06:55:43,Filler,running
2027-01-06 06:57:24,Filler,blocked
2027-01-06 06:57:33,Filler,running
2027-01-06 07:10:10,Filler,faulted
2027-01-06 07:29:00,Filler,running
2027-01-06 07:45:50,Filler,faulted
2027-01-06 07:48:02,Filler,running
2027-01-06 08:11:30,Filler,blocked
2027-01-06 08:11:37,Filler,running
2027-01-06 08:13:36,Filler,blocked
2027-01-06 08:13:50,Filler,running
2027-01-06 08:18:07,Filler,blocked
2027-01-06 08:18:20,Filler,running
2027-01-06 08:43:53,Filler,blocked
2027-01-06 08:43:54,Filler,running
2027-01-06 08:46:38,Filler,blocked
2027-01-06 08:46:47,Filler,running
2027-01-06 08:46:53,Filler,blocked
2027-01-06 08:47:18,Filler,running
2027-01-06 08:51:43,Filler,blocked
2027-01-06 08:51:46,Filler,running
2027-01-06 08:57:05,Filler,blocked
2027-01-06 09:06:20,Filler,running
2027-01-06 09:33:30,Filler,blocked
2027-01-06 09:33:43,Filler,running
2027-01-06 09:46:00,Filler,blocked
2027-01-06 09:46:29,Filler,running
2027-01-06 09:48:09,Filler,blocked
2027-01-06 09:48:19,Filler,running
2027-01-06 10:06:36,Filler,blocked
2027-01-06 10:06:47,Filler,running
2027-01-06 10:10:00,Filler,starved
2027-01-06 10:20:01,Filler,running
2027-01-06 10:44:34,Filler,faulted
2027-01-06 10:46:04,Filler,running
2027-01-06 10:51:26,Filler,blocked
2027-01-06 10:52:10,Filler,running
2027-01-06 11:17:41,Filler,blocked
2027-01-06 11:18:08,Filler,running
2027-01-06 11:25:47,Filler,faulted
2027-01-06 11:26:41,Filler,running
2027-01-06 11:31:40,Filler,faulted
2027-01-06 11:45:20,Filler,running
2027-01-06 11:48:59,Filler,faulted
2027-01-06 11:50:47,Filler,running
2027-01-06 12:49:06,Filler,blocked
2027-01-06 12:53:46,Filler,running
2027-01-06 13:05:50,Filler,blocked
2027-01-06 13:06:19,Filler,running
2027-01-06 13:19:06,Filler,blocked
2027-01-06 13:19:08,Filler,running
2027-01-06 13:24:20,Filler,blocked
2027-01-06 13:31:12,Filler,running
2027-01-06 13:40:15,Filler,blocked
2027-01-06 13:40:24,Filler,running
2027-01-06 13:44:54,Filler,blocked
2027-01-06 13:44:55,Filler,running
2027-01-06 14:00:00,Filler,running
