time,machine,state
2027-01-06 06:00:00,Case packer,running
2027-01-06 06:09:31,Case packer,starved
2027-01-06 06:09:42,Case packer,running
2027-01-06 06:23:25,Case packer,starved
2027-01-06 06:23:39,Case packer,running
2027-01-06 06:26:28,Case packer,starved
2027-01-06 06:26:34,Case packer,running
2027-01-06 06:34:41,Case packer,blocked
2027-01-06 06:34:59,Case packer,running
2027-01-06 06:41:29,Case packer,faulted
2027-01-06 06:41:46,Case packer,running
2027-01-06 06:43:21,Case packer,faulted
2027-01-06 06:44:48,Case packer,running
2027-01-06 07:14:07,Case packer,starved
2027-01-06 07:32:31,Case packer,running
2027-01-06 07:49:22,Case packer,starved
2027-01-06 07:51:32,Case packer,running
2027-01-06 07:53:41,Case packer,starved
2027-01-06 07:53:51,Case packer,running
2027-01-06 08:01:36,Case packer,faulted
2027-01-06 08:02:17,Case packer,running
2027-01-06 08:19:15,Case packer,starved
2027-01-06 08:19:18,Case packer,running
2027-01-06 08:43:52,Case packer,faulted
2027-01-06 08:44:56,Case packer,running
2027-01-06 08:54:40,Case packer,faulted
2027-01-06 09:04:00,Case packer,running
2027-01-06 09:31:08,Case packer,blocked
2027-01-06 09:31:22,Case packer,running
2027-01-06 09:43:40,Case packer,faulted
2027-01-06 09:44:08,Case packer,running
2027-01-06 10:14:05,Case packer,starved
2027-01-06 10:23:32,Case packer,running
2027-01-06 10:46:40,Case packer,starved
2027-01-06 10:49:50,Case packer,running
2027-01-06 11:15:21,Case packer,blocked
2027-01-06 11:15:47,Case packer,running
2027-01-06 11:32:14,Case packer,starved
2027-01-06 11:32:19,Case packer,running
2027-01-06 11:35:20,Case packer,starved
2027-01-06 11:48:51,Case packer,running
2027-01-06 11:52:29,Case packer,starved
2027-01-06 11:54:19,Case packer,running
2027-01-06 12:02:03,Case packer,starved
2027-01-06 12:02:07,Case packer,running
2027-01-06 12:04:38,Case packer,starved
2027-01-06 12:04:42,Case packer,running
2027-01-06 12:19:02,Case packer,faulted
2027-01-06 12:19:17,Case packer,running
2027-01-06 12:46:17,Case packer,blocked
2027-01-06 12:51:27,Case packer,running
2027-01-06 13:03:29,Case packer,faulted
2027-01-06 13:03:57,Case packer,running
2027-01-06 13:25:46,Case packer,starved
2027-01-06 13:32:11,Case packer,running
2027-01-06 13:41:14,Case packer,starved
2027-01-06 13:41:24,Case packer,running
2027-01-06 13:45:53,Case packer,starved
2027-01-06 13:45:57,Case packer,running
2027-01-06 14:00:00,Case packer,running
