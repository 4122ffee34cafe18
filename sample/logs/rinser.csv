time,machine,state
2027-01-06 06:00:00,Rinser,running
2027-01-06 06:44:37,Rinser,blocked
2027-01-06 06:44:38,Rinser,running
2027-01-06 06:46:11,Rinser,blocked
2027-01-06 06:47:40,Rinser,running
2027-01-06 06:52:54,Rinser,blocked
2027-01-06 06:53:03,Rinser,running
2027-01-06 06:56:03,Rinser,blocked
2027-01-06 06:56:13,Rinser,running
2027-01-06 06:57:54,Rinser,blocked
2027-01-06 06:58:03,Rinser,running
2027-01-06 07:10:41,Rinser,blocked
2027-01-06 07:29:31,Rinser,running
2027-01-06 07:46:20,Rinser,blocked
2027-01-06 07:48:32,Rinser,running
2027-01-06 08:11:59,Rinser,blocked
2027-01-06 08:12:06,Rinser,running
2027-01-06 08:14:06,Rinser,blocked
2027-01-06 08:14:19,Rinser,running
2027-01-06 08:18:37,Rinser,blocked
2027-01-06 08:18:50,Rinser,running
2027-01-06 08:44:23,Rinser,blocked
2027-01-06 08:44:24,Rinser,running
2027-01-06 08:47:08,Rinser,blocked
2027-01-06 08:47:18,Rinser,running
2027-01-06 08:47:23,Rinser,blocked
2027-01-06 08:47:48,Rinser,running
2027-01-06 08:52:12,Rinser,blocked
2027-01-06 08:52:16,Rinser,running
2027-01-06 08:57:36,Rinser,blocked
2027-01-06 09:06:50,Rinser,running
2027-01-06 09:33:58,Rinser,blocked
2027-01-06 09:34:12,Rinser,running
2027-01-06 09:46:31,Rinser,blocked
2027-01-06 09:46:59,Rinser,running
2027-01-06 09:48:39,Rinser,blocked
2027-01-06 09:48:49,Rinser,running
2027-01-06 10:07:07,Rinser,blocked
2027-01-06 10:07:18,Rinser,running
2027-01-06 10:09:10,Rinser,faulted
2027-01-06 10:19:20,Rinser,running
2027-01-06 10:45:16,Rinser,blocked
2027-01-06 10:46:36,Rinser,running
2027-01-06 10:51:55,Rinser,blocked
2027-01-06 10:52:42,Rinser,running
2027-01-06 11:18:10,Rinser,blocked
2027-01-06 11:18:37,Rinser,running
2027-01-06 11:26:17,Rinser,blocked
2027-01-06 11:27:11,Rinser,running
2027-01-06 11:32:11,Rinser,blocked
2027-01-06 11:45:50,Rinser,running
2027-01-06 11:49:29,Rinser,blocked
2027-01-06 11:51:17,Rinser,running
2027-01-06 12:49:36,Rinser,blocked
2027-01-06 12:54:17,Rinser,running
2027-01-06 13:06:19,Rinser,blocked
2027-01-06 13:06:49,Rinser,running
2027-01-06 13:19:35,Rinser,blocked
2027-01-06 13:19:40,Rinser,running
2027-01-06 13:24:51,Rinser,blocked
2027-01-06 13:31:40,Rinser,running
2027-01-06 13:40:44,Rinser,blocked
2027-01-06 13:40:53,Rinser,running
2027-01-06 13:45:24,Rinser,blocked
2027-01-06 13:45:25,Rinser,running
2027-01-06 14:00:00,Rinser,running
