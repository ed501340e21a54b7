gauge,time
tower,2026-06-01 06:00
tower,2026-06-01 06:04
tower,2026-06-01 06:05
oak,2026-06-01 06:06
beech,2026-06-01 06:07
tower,2026-06-01 06:07
oak,2026-06-01 06:08
tower,2026-06-01 06:08
beech,2026-06-01 06:09
oak,2026-06-01 06:09
oak,2026-06-01 06:11
tower,2026-06-01 06:11
beech,2026-06-01 06:12
spruce,2026-06-01 06:12
oak,2026-06-01 06:14
tower,2026-06-01 06:16
beech,2026-06-01 06:18
oak,2026-06-01 06:19
spruce,2026-06-01 06:21
tower,2026-06-01 06:24
oak,2026-06-01 06:27
beech,2026-06-01 06:31
oak,2026-06-01 06:50
spruce,2026-06-01 06:58
beech,2026-06-01 07:35
tower,2026-06-01 09:10
oak,2026-06-01 09:12
tower,2026-06-01 09:13
beech,2026-06-01 09:15
tower,2026-06-01 09:15
oak,2026-06-01 09:16
beech,2026-06-01 09:19
oak,2026-06-01 09:19
tower,2026-06-01 09:20
spruce,2026-06-01 09:22
oak,2026-06-01 09:28
beech,2026-06-01 09:44
spruce,2026-06-01 09:51
oak,2026-06-01 10:05
beech,2026-06-02 04:40
tower,2026-06-02 15:00
tower,2026-06-02 15:02
tower,2026-06-02 15:03
tower,2026-06-02 15:05
beech,2026-06-02 15:08
tower,2026-06-02 15:09
oak,2026-06-02 15:10
beech,2026-06-02 15:12
tower,2026-06-02 15:15
beech,2026-06-02 15:19
oak,2026-06-02 15:25
oak,2026-06-02 15:40
beech,2026-06-02 15:42
oak,2026-06-02 15:56
oak,2026-06-02 16:11
oak,2026-06-02 16:27
oak,2026-06-02 16:43
tower,2026-06-03 21:30
