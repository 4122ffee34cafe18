time,machine,state
2027-01-06 06:00:00,Labeler,running
2027-01-06 06:07:30,Labeler,faulted
2027-01-06 06:07:42,Labeler,running
2027-01-06 06:21:25,Labeler,faulted
2027-01-06 06:21:39,Labeler,running
2027-01-06 06:24:28,Labeler,faulted
2027-01-06 06:24:33,Labeler,running
2027-01-06 06:39:29,Labeler,faulted
2027-01-06 06:39:31,Labeler,running
2027-01-06 06:43:05,Labeler,blocked
2027-01-06 06:43:06,Labeler,running
2027-01-06 06:44:41,Labeler,blocked
2027-01-06 06:46:08,Labeler,running
2027-01-06 06:51:24,Labeler,faulted
2027-01-06 06:51:33,Labeler,running
2027-01-06 06:54:31,Labeler,faulted
2027-01-06 06:54:41,Labeler,running
2027-01-06 06:56:24,Labeler,faulted
2027-01-06 06:56:33,Labeler,running
2027-01-06 07:12:06,Labeler,starved
2027-01-06 07:30:31,Labeler,running
2027-01-06 07:47:20,Labeler,starved
2027-01-06 07:49:34,Labeler,running
2027-01-06 07:51:40,Labeler,faulted
2027-01-06 07:51:50,Labeler,running
2027-01-06 08:03:26,Labeler,blocked
2027-01-06 08:03:39,Labeler,running
2027-01-06 08:10:25,Labeler,faulted
2027-01-06 08:10:35,Labeler,running
2027-01-06 08:12:36,Labeler,faulted
2027-01-06 08:12:48,Labeler,running
2027-01-06 08:17:07,Labeler,faulted
2027-01-06 08:17:18,Labeler,running
2027-01-06 08:42:51,Labeler,faulted
2027-01-06 08:42:53,Labeler,running
2027-01-06 08:45:38,Labeler,faulted
2027-01-06 08:45:47,Labeler,running
2027-01-06 08:45:55,Labeler,blocked
2027-01-06 08:46:17,Labeler,running
2027-01-06 08:50:41,Labeler,faulted
2027-01-06 08:50:45,Labeler,running
2027-01-06 08:56:05,Labeler,blocked
2027-01-06 08:57:11,Labeler,faulted
2027-01-06 08:57:25,Labeler,blocked
2027-01-06 09:05:22,Labeler,running
2027-01-06 09:32:30,Labeler,blocked
2027-01-06 09:32:43,Labeler,running
2027-01-06 09:45:00,Labeler,blocked
2027-01-06 09:45:28,Labeler,running
2027-01-06 09:47:09,Labeler,faulted
2027-01-06 09:47:19,Labeler,running
2027-01-06 10:05:35,Labeler,faulted
2027-01-06 10:05:46,Labeler,running
2027-01-06 10:11:55,Labeler,starved
2027-01-06 10:12:23,Labeler,faulted
2027-01-06 10:12:35,Labeler,starved
2027-01-06 10:18:22,Labeler,faulted
2027-01-06 10:18:29,Labeler,starved
2027-01-06 10:21:31,Labeler,running
2027-01-06 10:46:06,Labeler,starved
2027-01-06 10:47:36,Labeler,running
2027-01-06 10:50:01,Labeler,blocked
2027-01-06 10:51:12,Labeler,running
2027-01-06 11:16:40,Labeler,blocked
2027-01-06 11:17:07,Labeler,running
2027-01-06 11:27:43,Labeler,starved
2027-01-06 11:28:13,Labeler,running
2027-01-06 11:30:11,Labeler,faulted
2027-01-06 11:30:19,Labeler,running
2027-01-06 11:33:20,Labeler,starved
2027-01-06 11:45:18,Labeler,faulted
2027-01-06 11:45:20,Labeler,starved
2027-01-06 11:46:51,Labeler,running
2027-01-06 11:50:30,Labeler,starved
2027-01-06 11:51:29,Labeler,faulted
2027-01-06 11:51:31,Labeler,starved
2027-01-06 11:52:18,Labeler,running
2027-01-06 12:00:01,Labeler,faulted
2027-01-06 12:00:05,Labeler,running
2027-01-06 12:02:36,Labeler,faulted
2027-01-06 12:02:42,Labeler,running
2027-01-06 12:31:33,Labeler,faulted
2027-01-06 12:31:39,Labeler,running
2027-01-06 12:47:56,Labeler,blocked
2027-01-06 12:48:32,Labeler,faulted
2027-01-06 12:48:43,Labeler,blocked
2027-01-06 12:52:46,Labeler,running
2027-01-06 13:04:51,Labeler,blocked
2027-01-06 13:05:18,Labeler,running
2027-01-06 13:18:04,Labeler,faulted
2027-01-06 13:18:08,Labeler,running
2027-01-06 13:23:20,Labeler,faulted
2027-01-06 13:30:10,Labeler,running
2027-01-06 13:39:13,Labeler,faulted
2027-01-06 13:39:23,Labeler,running
2027-01-06 13:43:52,Labeler,faulted
2027-01-06 13:43:55,Labeler,running
2027-01-06 14:00:00,Labeler,running
