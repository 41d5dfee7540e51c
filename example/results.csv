time,probe,service,result
2026-12-01T08:55:40Z,ohio,api,pass
2026-12-01T08:58:10Z,paris,web,pass
2026-12-01T08:58:20Z,tokyo,api,pass
2026-12-01T08:58:50Z,tokyo,web,pass
2026-12-01T08:59:00Z,paris,api,pass
2026-12-01T09:00:00Z,paris,api,pass
2026-12-01T09:00:10Z,paris,web,pass
2026-12-01T09:00:20Z,tokyo,api,pass
2026-12-01T09:00:40Z,ohio,api,pass
2026-12-01T09:00:50Z,tokyo,web,pass
2026-12-01T09:01:00Z,paris,api,pass
2026-12-01T09:02:00Z,paris,api,pass
2026-12-01T09:02:10Z,paris,web,pass
2026-12-01T09:02:20Z,tokyo,api,pass
2026-12-01T09:02:50Z,tokyo,web,pass
2026-12-01T09:03:00Z,paris,api,pass
2026-12-01T09:04:00Z,paris,api,pass
2026-12-01T09:04:10Z,paris,web,pass
2026-12-01T09:04:20Z,tokyo,api,pass
2026-12-01T09:04:50Z,tokyo,web,pass
2026-12-01T09:05:00Z,paris,api,fail
2026-12-01T09:05:40Z,ohio,api,fail
2026-12-01T09:06:00Z,paris,api,fail
2026-12-01T09:06:10Z,paris,web,pass
2026-12-01T09:06:20Z,tokyo,api,fail
2026-12-01T09:06:50Z,tokyo,web,pass
2026-12-01T09:07:00Z,paris,api,fail
2026-12-01T09:08:00Z,paris,api,fail
2026-12-01T09:08:10Z,paris,web,pass
2026-12-01T09:08:20Z,tokyo,api,fail
2026-12-01T09:08:50Z,tokyo,web,pass
2026-12-01T09:09:00Z,paris,api,pass
2026-12-01T09:10:00Z,paris,api,pass
2026-12-01T09:10:20Z,tokyo,api,pass
2026-12-01T09:10:40Z,ohio,api,pass
2026-12-01T09:11:00Z,paris,api,pass
2026-12-01T09:12:00Z,paris,api,fail
2026-12-01T09:12:20Z,tokyo,api,fail
2026-12-01T09:13:00Z,paris,api,fail
2026-12-01T09:14:00Z,paris,api,fail
2026-12-01T09:14:20Z,tokyo,api,fail
2026-12-01T09:15:00Z,paris,api,pass
2026-12-01T09:15:40Z,ohio,api,pass
2026-12-01T09:16:00Z,paris,api,pass
2026-12-01T09:16:20Z,tokyo,api,pass
2026-12-01T09:16:50Z,tokyo,web,pass
2026-12-01T09:17:00Z,paris,api,pass
2026-12-01T09:18:00Z,paris,api,pass
2026-12-01T09:18:10Z,paris,web,pass
2026-12-01T09:18:20Z,tokyo,api,pass
2026-12-01T09:18:50Z,tokyo,web,pass
2026-12-01T09:19:00Z,paris,api,pass
2026-12-01T09:20:00Z,paris,api,pass
2026-12-01T09:20:10Z,paris,web,pass
2026-12-01T09:20:20Z,tokyo,api,pass
2026-12-01T09:20:40Z,ohio,api,pass
2026-12-01T09:20:50Z,tokyo,web,pass
2026-12-01T09:21:00Z,paris,api,pass
2026-12-01T09:22:00Z,paris,api,fail
2026-12-01T09:22:10Z,paris,web,fail
2026-12-01T09:22:20Z,tokyo,api,pass
2026-12-01T09:22:50Z,tokyo,web,pass
2026-12-01T09:23:00Z,paris,api,fail
2026-12-01T09:24:00Z,paris,api,fail
2026-12-01T09:24:10Z,paris,web,fail
2026-12-01T09:24:20Z,tokyo,api,pass
2026-12-01T09:24:50Z,tokyo,web,pass
2026-12-01T09:25:00Z,paris,api,fail
2026-12-01T09:25:40Z,ohio,api,pass
2026-12-01T09:26:00Z,paris,api,fail
2026-12-01T09:26:10Z,paris,web,fail
2026-12-01T09:26:20Z,tokyo,api,pass
2026-12-01T09:26:50Z,tokyo,web,pass
2026-12-01T09:27:00Z,paris,api,fail
2026-12-01T09:28:00Z,paris,api,pass
2026-12-01T09:28:10Z,paris,web,pass
2026-12-01T09:28:20Z,tokyo,api,pass
2026-12-01T09:28:50Z,tokyo,web,pass
2026-12-01T09:29:00Z,paris,api,pass
2026-12-01T09:30:00Z,paris,api,pass
2026-12-01T09:30:10Z,paris,web,pass
2026-12-01T09:30:20Z,tokyo,api,pass
2026-12-01T09:30:40Z,ohio,api,pass
2026-12-01T09:30:50Z,tokyo,web,pass
